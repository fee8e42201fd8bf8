// The review of an update: what it would do to the shelves and the findings, and to each app.
import icons { Icon }
import widgets/dialog
import widgets/tabs
import ../rules/findings { Finding }
import ../rules/names { full_name }
import ../rules/review { Group }
import ../state/catalog
import ../state/update
import ./findings_panel { headline }
import ./marks { Delta, ProblemIcon, apps_text }
import ./review_table { ReviewTable }

// The unchanged apps are only counted.
const listed_groups = [Group.arrived, Group.gone, Group.moved, Group.edited]

// A click outside doesn't close it, since that would lose the choices.
pub view ReviewDialog() {
  live has_changes = update.review.has_changes()

  <dialog.AlertDialog
    aria-label="Review the update"
    class="review"
    class.has-changes={@has_changes}
    on.close={update.cancel()}
  >
    <header>
      <h2 tabindex="-1" autofocus>"Review the update"</h2>
      if @has_changes { <p class="muted">"Nothing changes until you accept it."</p> }
    </header>
    if update.reworkings > 0 {
      <p class="alert warning" role="status">
        "The outline or the apps have changed, so this review has been worked out again."
        if update.reworkings > 1 { " That has happened {update.reworkings} times." }
      </p>
    }
    if @has_changes {
      <div class="review-body"><Outcome/><Groups/></div>
    } else {
      <p class="no-changes">
        if catalog.apps.size == 1 {
          "The 1 app is unchanged"
        } else {
          "All {apps_text(catalog.apps.size)} are unchanged"
        }
        ", so there's nothing to accept."
      </p>
    }
    if update.is_refused {
      <p class="alert danger" role="alert">
        "This browser couldn't keep the update, so nothing has changed. It may have no room."
      </p>
    }
    <footer>
      <button disabled={update.accept.running} on.click={update.cancel()}>
        if @has_changes { "Cancel" } else { "Close" }
      </button>
      if @has_changes {
        <button class="primary" aria-busy={update.accept.running} on.click={update.accept()}>
          "Accept"
        </button>
      }
    </footer>
  </dialog.AlertDialog>
}

// The findings come first, since an ordinary update may change dozens of shelves.
view Outcome() {
  <div class="outcome"><ChangedFindings/><ChangedShelves/></div>
}

view ChangedFindings() {
  forecast = update.forecast

  <section class="well changed-findings" tabindex="0" aria-label="Findings that would change">
    if forecast.appearing.is_empty() and forecast.clearing.is_empty() {
      <h3>"Findings"</h3>
      <p class="muted">"None would appear or clear."</p>
    }
    <FindingList findings={forecast.appearing} would_clear={false}/>
    <FindingList findings={forecast.clearing} would_clear={true}/>
  </section>
}

view ChangedShelves() {
  live order = catalog.tree.reading_order()

  recounts = update.forecast.recounts

  <section class="well changed-shelves" tabindex="0" aria-label="Shelves that would change">
    if recounts.is_empty() {
      <h3>"Shelves"</h3>
      <p class="muted">"No shelf's count would change."</p>
    } else {
      <h3>"{recounts.size.with_noun("shelf", "shelves")} would change"</h3>
    }
    <ul class="lines recounts">
      for recount in recounts.sorted_by(it => @order.find(it.shelf) else 0) {
        <li>
          <span class="shelf">{full_name(catalog.tree, recount.shelf)}</span>
          " "
          <span class="figures">
            "{recount.before.with_commas()} → {recount.after.with_commas()}"
          </span>
          " "
          <Delta amount={recount.after - recount.before}/>
        </li>
      }
    </ul>
  </section>
}

view FindingList(findings: [Finding], would_clear: Bool) {
  if findings.is_empty() { return }
  <h3>"Findings that would {if would_clear { "clear" } else { "appear" }}"</h3>
  <ul class="lines foreseen {if would_clear { "clearing" } else { "appearing" }}">
    for finding in findings key (finding.shelf, finding.problem) {
      <li>
        if would_clear {
          <Icon name={icons.check} class="gain"/>
        } else {
          <ProblemIcon problem={finding.problem}/>
        }
        {headline(finding)}
      </li>
    }
  </ul>
}

fn size_of(group: Group) -> Size { update.review.members(group).size }

view Groups() {
  var shown = listed_groups.first_where(group => size_of(group) > 0) else Group.arrived

  <div class="groups">
    <div class="group-bar">
      <tabs.Tabs
        id="groups"
        aria-label="Apps that differ"
        items={listed_groups}
        selected={@shown}
        on.select={@shown = value}
      >
        view label(group) { <GroupCount group={group}/> }
      </tabs.Tabs>
      <span class="muted"><GroupCount group={:unchanged}/></span>
    </div>
    <tabs.Panel id="groups" class="group"><ReviewTable key={@shown} group={@shown}/></tabs.Panel>
  </div>
}

view GroupCount(group: Group) {
  <span class="group-count">"{group.label} "<strong>{size_of(group).with_commas()}</strong></span>
}
