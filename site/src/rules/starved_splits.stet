// Which of a split's categories would be starved, worked out before the split is made. What it
// means to be starved is `starves`, in findings.stet.
import ./apps { App }
import ./categories { Id }
import ./findings { starves, taken_by, wants }
import ./outline { Outline }
import ./tree { first_match, is_split, split_extends_descent }

// How many apps a new last child of the shelf would want, if it asked for this tag.
pub spec fn would_want(tag: Text, outline: Outline, apps: [App], shelf: Id) -> Int {
  apps.count(
    app => not outline.is_pinned(app) and outline.tree.is_reached(shelf, app) and app.tags.has(tag)
  )
}

// How many it would get, if children for the `earlier` tags were added first.
pub spec fn would_get(tag: Text, earlier: [Text], outline: Outline, apps: [App], shelf: Id) -> Int {
  apps.count(
    app => outline.home_of(app) == shelf
      and not outline.is_pinned(app)
      and goes_to(tag, earlier, app.tags)
  )
}

pub spec fn goes_to(tag: Text, earlier: [Text], own: [Text]) -> Bool {
  own.has(tag) and every other in earlier { not own.has(other) }
}

pub spec fn would_starve(
  tag: Text,
  earlier: [Text],
  outline: Outline,
  apps: [App],
  shelf: Id,
) -> Bool {
  2 * would_get(tag, earlier, outline, apps, shelf) < would_want(tag, outline, apps, shelf)
}

// `would_starve` is right about each new category, and a split neither starves nor feeds an old
// one.
pub proof fn starving_is_foreseen(
  outline: Outline,
  next: Outline,
  apps: [App],
  shelf: Id,
  tags: [Text],
) {
  require outline.tree.has(shelf), is_split(outline.tree, next.tree, shelf, tags)
  require every app in apps { next.is_pinned(app) == outline.is_pinned(app) }
  claim every it in outline.tree.categories {
    starves(it, next, apps) == starves(it, outline, apps)
  } by {
    prove every app in apps {
      wants(next, it, app) == wants(outline, it, app)
        and (not wants(outline, it, app)
          or first_match(next.tree.categories, it.parent, app)
            == first_match(outline.tree.categories, it.parent, app))
    } by {
      split_extends_descent(outline.tree, next.tree, shelf, tags, app)
    }

    prove apps.count(app => wants(next, it, app)) == apps.count(app => wants(outline, it, app))
    prove taken_by(it.id, next, it, apps) == taken_by(it.id, outline, it, apps)
  }

  claim every part, tag in tags {
    starves(next.tree.categories[outline.tree.categories.size + part], next, apps)
      == would_starve(tag, tags[..part], outline, apps, shelf)
  } by {
    added = next.tree.categories[outline.tree.categories.size + part]
    prove every app in apps {
      wants(next, added, app)
          == (not outline.is_pinned(app)
            and outline.tree.is_reached(shelf, app)
            and app.tags.has(tag))
        and (wants(next, added, app) and first_match(next.tree.categories, shelf, app) == added.id)
          == (outline.home_of(app) == shelf
            and not outline.is_pinned(app)
            and goes_to(tag, tags[..part], app.tags))
    } by {
      split_extends_descent(outline.tree, next.tree, shelf, tags, app)
    }

    prove apps.count(app => wants(next, added, app)) == would_want(tag, outline, apps, shelf)
    prove taken_by(added.id, next, added, apps)
      == would_get(tag, tags[..part], outline, apps, shelf)
  }
}
