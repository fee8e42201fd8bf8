// The lists of empty categories, while they wait for a yes or a no.
import widgets/toasts
import ../rules/sweep { Sweep, empty_categories }
import ./catalog

pub var is_open = false

pub live is_offered = not empty_categories(catalog.tree, catalog.shelving).is_empty()
pub live lists = Sweep(catalog.outline, catalog.answers)

pub fn begin() { @is_open = true }

pub fn cancel() { @is_open = false }

// `listed` is what was last drawn.
pub fn confirm(listed: Sweep) {
  if not catalog.apply(listed.change()) { return }
  @is_open = false
  deleted = listed.going.size.with_noun("empty category", "empty categories")
  toasts.show("Deleted {deleted}.", kind: :success)
}
