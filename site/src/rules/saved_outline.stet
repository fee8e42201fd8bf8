// The outline as the browser keeps it. An update changes both the pins and the file of apps, and a
// browser can't write those together. So the pins are saved first, as pending, and only count once
// that file is there. Writing the file then takes the whole update, in one step.
import format
import json { Json }
import ./catalog_files { with_tidy_terms }
import ./outline { Outline, PinChanges }

// Each file of apps is saved with a name that no other has had.
pub data Pending { file_name: Text, changes: PinChanges }
pub Pending is Json

// With nothing pending, its JSON is just an outline's, which is what older versions saved.
pub data SavedOutline { outline: format.Flat<Outline>, pending: Pending? = none }
pub SavedOutline is Json

pub fn SavedOutline.new(take outline: Outline) -> SavedOutline {
  SavedOutline { outline: format.Flat(outline) }
}

pub fn SavedOutline.read(text: Str) -> SavedOutline? {
  saved = try json.try_decode<SavedOutline>(text)
  SavedOutline { ..saved, outline: format.Flat(with_tidy_terms(saved.outline.value)) }
}

pub fn SavedOutline.waits_for(self, file_name: Str) -> Bool { @pending?.file_name == file_name }

// Makes the pending changes, if this is the file that they were waiting for.
pub fn SavedOutline.settle(edit self, file_name: Str) {
  claim if (old self).pending is some(pending) and pending.file_name == file_name {
    @pending is none and @outline.value == (old self).outline.value.with_pins(pending.changes)
  } else {
    identical(self, old self)
  }

  if @pending is some(pending) and pending.file_name == file_name {
    self = SavedOutline(@outline.value.with_pins(pending.changes))
  }
}
