// The list of what's wrong with the outline, which shows when nothing else is chosen.
import icons { Icon }
import ../rules/findings { Finding }
import ../rules/names { shelf_name }
import ../state/catalog
import ../state/edits
import ../state/selection
import ../state/sweeping
import ./marks { Panel, ProblemIcon, apps_text }

pub view FindingsPanel() {
  <Panel title="Findings">
    if catalog.sample_stands_in {
      <p class="alert warning" role="alert">
        "Some of what was saved in this browser can't be read, so the sample is shown in its place."
      </p>
    }
    <p class="muted">
      "Each app drops into the first category that accepts it, level by level, so order matters. "
      "Drag a category to see which apps would move."
    </p>
    if catalog.problems.is_empty() {
      <p class="all-clear">
        <Icon name={icons.circle_check}/>"Nothing is starved, crowded or empty."
      </p>
    }
    if sweeping.is_offered {
      <button on.click={sweeping.begin()}>
        <Icon name={icons.trash_2}/>"Delete empty categories"
      </button>
    }
    <ul class="findings">
      for finding in catalog.problems key (finding.shelf, finding.problem) {
        <li>
          <button class="plain finding" on.click={selection.show_shelf(finding.shelf)}>
            <ProblemIcon problem={finding.problem}/>
            <strong>{headline(finding)}</strong>
            <small>{evidence(finding)}</small>
          </button>
        </li>
      }
    </ul>
    <LimitField/>
  </Panel>
}

view LimitField() {
  live limit = catalog.outline.shelf_limit

  <label class="limit-field">
    <span>"Most apps on one shelf"</span>
    <input inputmode="numeric" value={@limit} on.change={_ = edits.apply(:set_shelf_limit(value))}/>
  </label>
}

pub fn headline(finding: Finding) -> Text {
  name = shelf_name(catalog.tree, finding.shelf)
  match finding.problem {
    :starved => "{name} is starved"
    :crowded => "{name} is crowded"
    :unmatched => "{name} matches nothing"
  }
}

fn evidence(finding: Finding) -> Text {
  match finding.problem {
    :starved => {
      intake = catalog.intakes[finding.shelf]
      thieves = intake.thefts.map(theft => shelf_name(catalog.tree, theft.thief)).join(" and ")
      "Gets {intake.received.with_commas()} of the {apps_text(intake.wanted())} that it accepts. The rest go to {thieves}."
    }
    :crowded => {
      count = catalog.shelving.count(finding.shelf)
      "Holds {apps_text(count)}, which is {(count - catalog.outline.shelf_limit).with_commas()} over the limit."
    }
    :unmatched => "No app that reaches it meets its condition."
  }
}
