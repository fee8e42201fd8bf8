// What the page shows: the apps, the outline and all that's worked out from them. Nothing here
// changes them. That's for edits.stet and saving.stet.
import ../rules/answers { Answers }
import ../rules/apps { App }
import ../rules/findings
import ../rules/shelving { Shelving }
import ../sample/sample_apps { sample_apps }
import ./saving

pub live is_loading = saving.apps.status == :loading

// The apps shown are the sample's, either because none are saved or because it's standing in.
pub live shows_sample_apps = not @is_loading and saving.apps.entries.is_empty()

// The saved apps can't be read, so the sample's or an older version's are shown in their place.
pub live shows_stand_ins = saving.apps.status == :unreadable

// The sample's outline or its apps are standing in, which the findings warn of.
pub live sample_stands_in =
  saving.is_outline_unreadable or (@shows_stand_ins and @shows_sample_apps)

// Nothing that reads these is drawn while they're loading (app.stet).
pub live apps: List<App> = if @shows_sample_apps {
  sample_apps()
} else {
  saving.apps.entries.map(it => App(it.id, it.name, it.description, it.tags))
}

pub live outline = saving.outline
pub live tree = @outline.tree

// They're in an order that a move doesn't change, so the answers outlast one.
pub live conditions = @tree.categories.sorted_by(it => it.id).map(it => it.condition)

pub live answers = Answers(@apps, conditions: @conditions)
pub live shelving = Shelving(@outline, @answers)
pub live intakes = findings.intakes(@outline, @answers)
pub live problems = findings.findings(@outline, @shelving, @intakes)
