// The lists of empty categories, while they wait for a yes or a no.
import widgets/toasts
import ../rules/sweep { Sweep, empty_categories }
import ./catalog
import ./edits
import ./saving

pub var is_open = false

pub live is_offered = not empty_categories(catalog.tree, catalog.shelving).is_empty()
pub live lists = Sweep(catalog.outline, catalog.answers)

pub fn begin() {
  // Whatever kept the saved apps from being read may have passed.
  if catalog.shows_stand_ins { saving.load_apps() }
  @is_open = true
}

pub fn cancel() {
  confirm.stop()
  @is_open = false
}

// `listed` is what was last drawn.
pub action confirm(listed: Sweep) {
  skip if running

  claim never uses saving.save_outline except [edits.apply_to_shown_apps]

  obstacle = if listed == @lists {
    await edits.apply_to_shown_apps(listed.change())
  } else {
    some(saving.Obstacle.outdated)
  }

  match obstacle {
    none => {
      @is_open = false
      deleted = listed.going.size.with_noun("empty category", "empty categories")
      toasts.show("Deleted {deleted}.", kind: :success)
    }
    some(:read_failed) => toasts.show(
      "This browser couldn't read the saved apps, so nothing was deleted.",
      kind: :error,
    )
    some(:outdated) => toasts.show(
      "The outline or the apps have changed, so nothing was deleted. Have a look, and try again.",
      kind: :warning,
    )
  }
}
