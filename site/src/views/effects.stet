// What a previewed change would do: the apps that would move, and the findings that would come or
// go.
import icons { Icon }
import ../rules/categories { Id }
import ../rules/findings { Finding }
import ../rules/names { label_in_preview }
import ../rules/previews { Flow, Preview }
import ../state/catalog
import ./marks { ProblemIcon, Swatch, apps_text }

// How many of a flow's apps are named before the rest are folded away.
const named_at_first = 8

// `shelves` are those of the branch that the change is about.
pub view Effects(preview: Preview, shelves: Set<Id>) {
  (arriving, leaving) = preview.traffic(shelves)

  <dl class="counts traffic" aria-live="polite">
    <div class.gain={arriving > 0}><dd>{arriving.with_commas()}</dd><dt>"would arrive"</dt></div>
    <div class.loss={leaving > 0}><dd>{leaving.with_commas()}</dd><dt>"would leave"</dt></div>
  </dl>
  <Consequences preview={preview}/>
  if preview.movers.is_empty() { <p class="muted">"No app would change its home."</p> }
  for flow in preview.flows() key (flow.from, flow.to) { <FlowCard flow={flow} preview={preview}/> }
}

view Consequences(preview: Preview) {
  live foreseen = preview.finding_changes(catalog.problems, catalog.answers)

  if @foreseen.clearing.is_empty() and @foreseen.appearing.is_empty() { return }
  <ul class="consequences">
    for at, finding in @foreseen.clearing key at {
      <li><Icon name={icons.check} class="gain"/>{outcome(preview, finding, "would no longer")}</li>
    }
    for at, finding in @foreseen.appearing key at {
      <li><ProblemIcon problem={finding.problem}/>{outcome(preview, finding, "would")}</li>
    }
  </ul>
}

fn outcome(preview: Preview, finding: Finding, would: Str) -> Text {
  state = match finding.problem {
    :starved => "be starved"
    :crowded => "be crowded"
    :unmatched => "match nothing"
  }

  label = label_in_preview(preview.outline.tree, finding.shelf, catalog.tree)
  "{label.name} {would} {state}."
}

view FlowCard(flow: Flow, preview: Preview) {
  var shows_all = false

  live names = flow.positions.map(position => catalog.apps[position].name)
  live folded = if @shows_all { 0 } else { max(@names.size - named_at_first, 0) }

  from = label_in_preview(catalog.tree, flow.from, preview.outline.tree)
  to = label_in_preview(preview.outline.tree, flow.to, catalog.tree)

  <div class="flow-card">
    <p class="ends">
      <span data-tip={from.tip}><Swatch shelf={flow.from}/>{from.name}</span>
      " → "
      <span data-tip={to.tip}><Swatch shelf={flow.to}/>{to.name}</span>
      " "
      <strong>{apps_text(@names.size)}</strong>
    </p>
    <p class="names">
      {@names[..@names.size - @folded].join(", ")}
      if @folded > 0 {
        " and "
        <button type="button" class="link" on.click={@shows_all = true}>
          "{@folded.with_commas()} more"
        </button>
      }
    </p>
  </div>
}
