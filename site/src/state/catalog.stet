// The apps and the outline, which are saved in the browser, and all that follows from them.
import json { Json }
import storage
import ../rules/apps { App }
import ../rules/findings
import ../rules/shelving { Shelving }
import ../sample/sample_apps { sample_apps }
import ../sample/sample_outline { sample_outline }

// What's saved of an app. Its words are worked out again on each visit.
pub data Entry { id: Text, name: Text, description: Text, tags: List<Text> }
pub Entry is Json

// Until someone opens a file of their own apps, there are no entries, and the page shows the
// sample.
live saved_entries = storage.slot("apps", List<Entry>())
live saved_outline = storage.slot("outline", sample_outline(), area: :unsent)

pub live is_sample = @saved_entries.value.is_empty()

pub live apps = if @is_sample {
  sample_apps()
} else {
  @saved_entries.value.map(it => App(it.id, it.name, it.description, it.tags))
}

pub live outline = @saved_outline.value
pub live tree = @outline.tree
pub live shelving = Shelving(@outline, @apps)
pub live intakes = findings.intakes(@outline, @apps)
pub live problems = findings.findings(@outline, @shelving, @intakes)
