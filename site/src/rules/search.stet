// Finds apps by their names.
import unicode
import ./apps { App }

// `listed` has positions in the catalog, and `more` counts the matches that were left out.
pub data Matches { listed: List<Size> = [], more: Size = 0 }

// Up to `most` apps whose names contain every word that was typed. After any that have just that
// name come those that begin with it.
pub fn search(apps: [App], typed: Str, most: Size) -> Matches {
  // An app whose whole name was typed only comes after others of that name, or is left out for
  // them.
  claim every position, app in apps {
    if is_named(app, typed) {
      result.listed[..(result.listed.find(position) else result.listed.size)].all(
        it => is_named(apps[it], typed)
      )
    }
  }

  // It's only left out if the list is full, and then it's counted.
  claim every position, app in apps {
    if is_named(app, typed) and not unicode.name_key(typed).is_empty() {
      result.listed.has(position) or (result.listed.size == most and result.more > 0)
    }
  }

  wanted = unicode.name_key(typed)
  if wanted.is_empty() { return Matches {} }
  var whole = List<Size>(), beginning = List<Size>(), others = List<Size>()
  for position, app in apps {
    invariant every it in whole { it < position and is_named(apps[it], typed) }
    invariant every it in 0..position { whole.has(it) or not is_named(apps[it], typed) }

    name = unicode.name_key(app.name)
    if name == wanted {
      whole.push(position)
    } else if name.starts_with(wanted) {
      beginning.push(position)
    } else if wanted.words().all(word => name.contains(word)) {
      others.push(position)
    }
  }

  found = whole + beginning + others
  count = min(found.size, most)
  Matches { listed: found[..count], more: found.size - count }
}

spec fn is_named(app: App, typed: Str) -> Bool {
  unicode.name_key(app.name) == unicode.name_key(typed)
}

test "a search puts the names that begin with the text first" {
  listed = ["Pocket Chess", "Chess Clock", "Go"].map(name => App(name, name, "", []))
  expect search(listed, " CHE", 5).listed == [1, 0] and search(listed, "che", 1).listed == [1]
  expect search(listed, "chess pocket", 5).listed == [0] and search(listed, " ", 5) == Matches {}
}

test "a search finds a name from any start of it, though a last capital sigma lowers differently" {
  expect search([App("1", "ΚΟΣΜΟΣ", "", [])], "ΚΟΣ", 5).listed == [0]
}
