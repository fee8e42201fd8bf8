// The lists of empty categories, while they wait for a yes or a no.
import widgets/toasts
import ../rules/sweep { Sweep, empty_categories }
import ./catalog

pub var is_open = false

pub live is_offered = not empty_categories(catalog.tree, catalog.shelving).is_empty()
pub live lists = Sweep(catalog.outline, catalog.answers)

pub fn begin() {
  // Whatever kept the saved apps from being read may have passed.
  if catalog.shows_stand_ins { catalog.load_apps() }
  @is_open = true
}

pub fn cancel() {
  confirm.stop()
  @is_open = false
}

// `listed` is what was last drawn.
pub action confirm(listed: Sweep) {
  skip if running

  claim never uses catalog.replace_outline except [catalog.apply_to_shown_apps]

  outcome = if listed == @lists {
    await catalog.apply_to_shown_apps(listed.change())
  } else {
    catalog.Outcome.outdated
  }

  match outcome {
    :taken => {
      @is_open = false
      deleted = listed.going.size.with_noun("empty category", "empty categories")
      toasts.show("Deleted {deleted}.", kind: :success)
    }
    :refused => toasts.show(
      "This browser couldn't read the saved apps, so nothing was deleted.",
      kind: :error,
    )
    :outdated => toasts.show(
      "The outline or the apps have changed, so nothing was deleted. Have a look, and try again.",
      kind: :warning,
    )
  }
}
