// A file of apps that's being reviewed, before it takes the place of those in use.
import widgets/toasts
import ../rules/answers { Answers }
import ../rules/apps { App }
import ../rules/comparison { compare }
import ../rules/forecast { Forecast }
import ../rules/review { Review }
import ./catalog

// It's empty unless a review is open, since a file with no apps is refused.
var opened = List<App>()

// Whether the outline or the apps have changed since the review began.
pub var is_reworked = false

// Whether the browser wouldn't keep the update when it was last accepted.
pub var is_refused = false

pub live is_open = not @opened.is_empty()

live reports = if @is_open { compare(catalog.outline, catalog.apps, @opened) } else { Map() }
live answers = Answers(@opened, conditions: catalog.conditions)

pub live review = Review(catalog.outline, @reports, Map())
pub live next_outline = @review.next_outline()
pub live forecast = Forecast(catalog.outline, catalog.answers, @next_outline, @answers)

task follow_changes {
  restart on catalog.outline, catalog.apps

  if @is_open { @is_reworked = true }
}

pub fn begin(take apps: List<App>) {
  @opened = apps
  @is_reworked = false
  @is_refused = false
}

pub fn cancel() {
  if not accept.running { @opened = [] }
}

pub action accept() {
  skip if running

  @is_refused = false
  if not await catalog.replace_apps(copy @opened) {
    @is_refused = true
    return
  }

  toasts.show("Updated the apps.", kind: :success)
  @opened = []
}
