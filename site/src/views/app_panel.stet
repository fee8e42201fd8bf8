// One app: where it lives, the path that took it there, and its pin.
import icons { Icon }
import ../rules/apps { App }
import ../rules/categories { Id, root }
import ../rules/explanations { Level, Verdict, explain }
import ../rules/names { full_name, shelf_name }
import ../state/catalog
import ../state/edits
import ../state/selection
import ./description { Description }
import ./marks { CloseButton, Panel, ShelfLink, Swatch }

// A longer run of refusals is folded away.
const most_refusals_shown = 3

pub view AppPanel(app: App) {
  live home = catalog.outline.home_of(app)
  live is_pinned = catalog.outline.is_pinned(app)

  <Panel title={app.name}>
    view actions() { <CloseButton on.close={selection.go_back()}/> }
    <Description text={app.description}/>
    <p class="terms">
      for tag in app.tags { <span class="term">"#{tag}"</span> }
    </p>
    <section>
      <h3 class="home">
        if @is_pinned { <Icon name={icons.pin}/>"Pinned to " } else { "Lives in " }
        {full_name(catalog.tree, @home)}
      </h3>
      <PinControls app={app} home={@home} is_pinned={@is_pinned}/>
    </section>
    <section>
      <h3>
        if @is_pinned { "Its path without the pin" } else { "How it got there" }
      </h3>
      <ol class="path">
        for level in explain(catalog.tree, app) { <Step level={level}/> }
      </ol>
    </section>
  </Panel>
}

view PinControls(app: App, home: Id, is_pinned: Bool) {
  // Choosing from the list doesn't pin at once, since the arrow keys pass every choice on the way.
  var choice: Id? = none

  live target = if @choice is some(id) and catalog.tree.has(id) { id } else { home }

  fn pin() {
    _ = edits.apply(:pin(app.id, @target))
    @choice = none
  }

  <div class="pin-controls">
    <select aria-label="Shelf to pin it to" value={@target} on.change={@choice = value}>
      for shelf in catalog.tree.reading_order() {
        <option value={shelf}>{full_name(catalog.tree, shelf)}</option>
      }
    </select>
    if is_pinned and @target == home {
      <button on.click={_ = edits.apply(:unpin(app.id))}>
        <Icon name={icons.pin_off}/>"Unpin"
      </button>
    } else {
      <button on.click={pin()}><Icon name={icons.pin}/>"Pin"</button>
    }
  </div>
}

view Step(level: Level) {
  <li>
    <p class="place">
      <Swatch shelf={level.parent}/>
      if level.parent == root {
        "At the top"
      } else {
        "In {shelf_name(catalog.tree, level.parent)}"
      }
    </p>
    if level.refusals.size > most_refusals_shown {
      <details>
        <summary>"{level.refusals.size} categories pass it by"</summary>
        <Refusals verdicts={level.refusals}/>
      </details>
    } else {
      <Refusals verdicts={level.refusals}/>
    }
    if level.taker is some(taker) {
      <p class="verdict">
        <Icon name={icons.check} class="gain"/>
        <span><ShelfLink shelf={taker.id}/>" takes it: it {taker.reason}."</span>
      </p>
    } else {
      <p class="verdict">
        <Icon name={icons.house}/>
        if level.refusals.is_empty() {
          "There's nothing below, so it stays here."
        } else {
          "No category accepts it, so it stays here."
        }
      </p>
    }
    for verdict in level.too_late {
      <p class="verdict too-late">
        <Icon name={icons.funnel_x} class="loss"/>
        <span><ShelfLink shelf={verdict.id}/>" comes too late, though it {verdict.reason}."</span>
      </p>
    }
  </li>
}

view Refusals(verdicts: [Verdict]) {
  for verdict in verdicts {
    <p class="verdict muted">
      <Icon name={icons.x}/>
      <span>"Not {shelf_name(catalog.tree, verdict.id)}: it {verdict.reason}."</span>
    </p>
  }
}
