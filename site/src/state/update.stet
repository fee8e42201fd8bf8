// A file of apps that's being reviewed, before it takes the place of those in use.
import widgets/toasts
import ../rules/answers { Answers }
import ../rules/apps { App }
import ../rules/comparison { compare }
import ../rules/forecast { Forecast }
import ../rules/review { Choice, Review }
import ./catalog
import ./edits

// It's empty unless a review is open, since a file with no apps is refused.
var opened = List<App>()

// The choices so far, by the apps' ids.
var wanted = Map<Text, Choice>()

// How often the outline or the apps have changed since the review began.
pub var reworkings = 0

// Whether the browser wouldn't keep the update when it was last accepted.
pub var is_refused = false

pub live is_open = not @opened.is_empty()

live reports = if @is_open { compare(catalog.outline, catalog.apps, @opened) } else { Map() }
live answers = Answers(@opened, conditions: catalog.conditions)

pub live review = Review(catalog.outline, @reports, @wanted)
pub live next_outline = @review.next_outline()
pub live free_heirs = @review.members(:arrived).filter(id => @review.can_inherit(id))
pub live forecast = Forecast(catalog.outline, catalog.answers, @next_outline, @answers)

task follow_changes {
  restart on catalog.outline, catalog.apps

  @reworkings += 1

  // A choice that no longer applies doesn't come back with a later change.
  @wanted = @review.choices
}

pub fn begin(take apps: List<App>) {
  @opened = apps
  @wanted = Map()
  @reworkings = 0
  @is_refused = false
}

pub fn cancel() {
  if not accept.running { @opened = [] }
}

pub fn choose(id: Str, choice: Choice) {
  if not accept.running { @wanted[id] = choice }
}

pub fn take_back(id: Str) {
  if not accept.running { _ = @wanted.swap_remove(id) }
}

pub fn keep_all(is_kept: Bool) {
  for id in @review.members(:moved) {
    if is_kept { choose(id, :keep) } else { take_back(id) }
  }
}

pub action accept() {
  skip if running

  @is_refused = false
  match await edits.accept_update(copy @opened, copy @next_outline) {
    :taken => {
      toasts.show("Updated the apps.", kind: :success)
      @opened = []
    }
    :stopped(:read_failed) | :write_failed => @is_refused = true
    :stopped(:outdated) =>
      toasts.show("Another tab has made a change. Have a look, and accept again.", kind: :warning)
  }
}
