// Small marks that several parts of the page share.
import icons { Icon }
import ../rules/categories { Id }
import ../rules/findings { Problem }
import ../rules/names { shelf_name }
import ../state/catalog
import ../state/changes
import ../state/selection

// A dot in the color of a shelf's branch.
pub view Swatch(shelf: Id) {
  hue = changes.hue(shelf)

  <span class="swatch" class.gray={hue is none} style.--hue={hue else 0}></span>
}

pub table problem_label(problem: Problem) -> Str {
  :starved   => "Starved"
  :crowded   => "Crowded"
  :unmatched => "Matches nothing"
}

pub view ProblemIcon(problem: Problem) {
  drawing = match problem {
    :starved => icons.funnel_x
    :crowded => icons.layers
    :unmatched => icons.circle_dashed
  }

  <span
    class="problem {problem.name}"
    role="img"
    aria-label={problem_label(problem)}
    data-tip={problem_label(problem)}
  >
    <Icon name={drawing}/>
  </span>
}

pub view ProblemIcons(shelf: Id) {
  for finding in catalog.problems.filter(it => it.shelf == shelf) key finding.problem {
    <ProblemIcon problem={finding.problem}/>
  }
}

// Such as "1 app" or "3,000 apps".
pub fn apps_text(count: Int) -> Text {
  if count == 1 { "1 app" } else { "{count.with_commas()} apps" }
}

// Two apps may have the same name, and then only their ids tell them apart.
pub view AppName(id: Str, name: Str) {
  <strong class="app-name">{name}</strong>
  if id != name { " "<small class="muted">"({id})"</small> }
}

// A shelf's name, which opens its details.
pub view ShelfLink(shelf: Id) {
  <button class="link" on.click={selection.show_shelf(shelf)}>
    {shelf_name(catalog.tree, shelf)}
  </button>
}

// The pane on the right. `actions` go in its header.
pub view Panel(title: Str, actions: view(), children: view(), footer: view()) {
  <section class="pane panel" aria-label={title}>
    <header><h2>{title}</h2> actions()</header>
    <div class="panel-body">children()</div>
    footer()
  </section>
}

pub view CloseButton(on.close) {
  <button class="icon ghost small" aria-label="Close" data-tip="Close" on.click={on.close()}>
    <Icon name={icons.x}/>
  </button>
}

// How much a preview would change a count by.
pub view Delta(amount: Int) {
  if amount > 0 { <span class="delta gain">"+{amount.with_commas()}"</span> }
  if amount < 0 {
    <span class="delta loss">"−{amount.abs().with_commas()}"</span>
  }
}
