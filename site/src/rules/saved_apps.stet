// The apps as the browser keeps them, and what a tab finds when it looks for them.
import json { Json }
import ./apps { App }

// What's saved of an app. Its words are worked out again on each visit.
pub data Entry { id: Text, name: Text, description: Text, tags: List<Text> }
pub Entry is Json

pub fn entries_of(listed: [App]) -> List<Entry> {
  listed.map(it => Entry { id: it.id, name: it.name, description: it.description, tags: it.tags })
}

pub type Status = loading | found | unreadable

// Until someone opens their own apps, no entries are found. If the saved ones are unreadable, any
// `entries` are an older version's, which only stand in for them. `file_name` is what pending pins
// wait for (saved_outline.stet), and is empty if there's no file.
pub data SavedApps { status: Status, entries: List<Entry> = [], file_name: Text = "" }
