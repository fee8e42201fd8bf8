// Builds the outlines that tests begin with. A change that's refused is a mistake in the test.
import ../rules/outline { Change, Outline }
import ../rules/tree { Tree }

pub fn changed(outline: Outline, changes: [Change]) -> Outline {
  var latest = copy outline
  for change in changes {
    latest = latest.after(change) else panic("the change is refused")
  }

  latest
}

// What these changes make of an empty outline. Its categories' ids count from 1.
pub fn outline_of(changes: [Change]) -> Outline { changed(Outline(Tree()), changes) }
