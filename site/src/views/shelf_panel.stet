// The details of one category, or of the root.
import icons { Icon }
import ../rules/categories { Category, Id, root }
import ../rules/conditions { Term }
import ../rules/findings { Finding }
import ../rules/names { branch_name, full_name, short_name }
import ../state/catalog
import ../state/changes
import ../state/drafts
import ../state/selection
import ./marks { CloseButton, Panel, ProblemIcon }
import ./split_offers { SplitOffers }
import ./thefts { Losses, Takings }

pub view ShelfPanel(shelf: Id) {
  <Panel title={branch_name(catalog.tree, shelf)}>
    view actions() { <CloseButton on.close={selection.go_back()}/> }
    if catalog.tree.get(shelf) is some(category) {
      <Asks category={category}/>
      <Tools category={category}/>
      <Counts shelf={shelf}/>
      if catalog.problems.has(Finding { shelf, problem: :unmatched }) {
        <section>
          <h3><ProblemIcon problem={:unmatched}/>"Matches nothing"</h3>
          <p>
            "No app that reaches it meets its condition. Edit it, move it to another branch or delete it."
          </p>
        </section>
      }
      <Losses category={category}/>
    } else {
      <p class="muted">
        "Every app starts here, and stays unsorted if no top category accepts it."
      </p>
      <Counts shelf={shelf}/>
    }
    <SplitOffers shelf={shelf}/>
    <Takings thief={shelf}/>
  </Panel>
}

view Asks(category: Category) {
  condition = category.condition
  source = if category.parent == root {
    ""
  } else {
    " in {full_name(catalog.tree, category.parent)}"
  }

  <div class="asks">
    if condition.is_empty() {
      <p class="muted">"Accepts any app{source} that no earlier category takes."</p>
    } else {
      <p class="muted">"Accepts apps{source} that have"</p>
      <Terms
        quantity={if condition.all_of.size > 1 { "all of" } else { "" }}
        terms={condition.all_of}
      />
      <Terms quantity="any of" terms={condition.any_of}/>
      <Terms quantity="none of" terms={condition.none_of}/>
    }
  </div>
}

view Terms(quantity: Str, terms: [Term]) {
  if terms.is_empty() { return }
  <p class="terms">
    if not quantity.is_empty() { <span class="muted">{quantity}</span> }
    for at, term in terms key at { <span class="term">{term.label()}</span> }
  </p>
}

view Tools(category: Category) {
  id = category.id

  <div class="tools">
    <button class="small" on.click={drafts.begin_editing(category)}>
      <Icon name={icons.pencil}/>"Edit"
    </button>
    <button class="small" on.click={selection.new_category(id)}>
      <Icon name={icons.plus}/>"Add inside"
    </button>
    <button
      class="small"
      on.click={if catalog.tree.place_of(id) is some(place) { changes.propose(:move(id, place)) }}
    >
      <Icon name={icons.move}/>"Move"
    </button>
    <button
      class="small icon"
      aria-label="Delete"
      data-tip="Delete"
      on.click={changes.propose(:remove(id))}
    >
      <Icon name={icons.trash_2}/>
    </button>
  </div>
}

view Counts(shelf: Id) {
  live branch = catalog.tree.branch(shelf)
  live own = catalog.shelving.count(shelf)

  <dl class="counts">
    <div>
      <dd>{@own.with_commas()}</dd>
      <dt>
        if shelf == root { {short_name(catalog.tree, root).lower_ascii()} } else { "on this shelf" }
      </dt>
    </div>
    if @branch.size > 1 {
      <div>
        <dd>{(catalog.shelving.count_within(@branch) - @own).with_commas()}</dd>
        <dt>"in categories below"</dt>
      </div>
    }
  </dl>
}
