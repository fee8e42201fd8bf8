// The apps of one of a review's groups, as a table to search.
import fields
import icons { Icon }
import extra/data_table
import ../rules/categories { Id }
import ../rules/comparison { Edits, Turn }
import ../rules/conditions { Term }
import ../rules/names { full_name, shelf_name }
import ../rules/review { Group }
import ../state/catalog
import ../state/update
import ./marks { AppName }
import ./pin_choice { PinChoice }

// `now` and `after` are the shelves' names. `change` says why it moves, or what was edited.
data Line { id: Text, name: Text, now: Text = "", after: Text = "", change: Text = "" }
Line is fields.Fields

fn line_for(id: Str, names: Map<Id, Text>) -> Line {
  report = update.review.reports[id]
  line = Line {
    id,
    name: report.name,
    now: names[report.home],
    after: names[update.review.next_home(id)],
  }

  match report.fate {
    :moved(_, turn) => Line { ..line, change: reason(turn) }
    :edited(edits) => Line { ..line, change: edited_parts(edits) }
    else => line
  }
}

// Such as "It gained #game, so Games now accepts it."
fn reason(turn: Turn) -> Text {
  var changes = List<Text>()
  if not turn.gained.is_empty() { changes.push("gained {labels(turn.gained)}") }
  if not turn.lost.is_empty() { changes.push("lost {labels(turn.lost)}") }
  answer = if turn.now_accepts { "accepts" } else { "refuses" }
  "It {changes.join(" and ")}, so {shelf_name(catalog.tree, turn.category)} now {answer} it."
}

fn labels(terms: [Term]) -> Text { terms.map(term => term.label()).join(", ") }

fn edited_parts(edits: Edits) -> Text {
  parts = [("name", edits.name), ("description", edits.description), ("tags", edits.tags)]
  parts.filter(it => it.1).map(it => "{it.0}").join(", ")
}

fn columns_for(group: Group) -> List<data_table.Column> {
  headings: List<(Text, Text)> = match group {
    :arrived => [("after", "Would land in")]
    :gone => [("now", "Shelf")]
    :moved => [("now", "From"), ("after", "To"), ("change", "Why")]
    :edited | :unchanged => [("now", "Shelf"), ("change", "What changed")]
  }

  choices: List<data_table.Column> = match group {
    :gone => [data_table.column("pin", "Its pin", sortable: false, width: 380, has_data: false)]
    :moved => [
      data_table.column("keep", "Your choice", sortable: false, width: 110, has_data: false),
    ]
    else => []
  }

  [data_table.column("name", "App", cell_class: "wrap", also_shows: ["id"])]
    + headings.map(((field, label)) => data_table.column(field, label, cell_class: "wrap"))
    + choices
}

pub view ReviewTable(group: Group) {
  live names =
    Map.of(catalog.tree.reading_order(), shelf => (shelf, full_name(catalog.tree, shelf)))
  live lines = update.review.members(group).map(id => line_for(id, @names))
  live columns = columns_for(group)
  live table = data_table.table(@lines, line => line.id, @columns, is_paged: false)

  <div class="tools">
    <data_table.Search table={@table} label="Search this list"/>
    if group == :moved { <KeepAll/> }
  </div>
  <data_table.Table
    table={@table}
    label="{group.label} apps"
    class="review-rows"
    empty="There are none."
  >
    view cell(line, field) {
      match field {
        "name" => <AppName id={line.id} name={line.name}/>
        "now" => <ShelfName name={line.now} is_pinned={catalog.outline.pins.has(line.id)}/>
        "after" => <Destination line={line}/>
        "keep" => <KeepBox line={line}/>
        "pin" => if update.review.leaves_a_pin(line.id) {
          <PinChoice id={line.id} name={line.name}/>
        }
        else => "{line.change}"
      }
    }
  </data_table.Table>
}

view ShelfName(name: Str, is_pinned: Bool) {
  if is_pinned { <Icon name={icons.pin} class="pin"/>"Pinned to " }
  {name}
}

view Destination(line: Line) {
  <ShelfName name={line.after} is_pinned={update.next_outline.pins.has(line.id)}/>
  if update.review.choices.has(line.id)
      and update.review.reports.get(line.id)?.fate is some(:moved(to, _)) {
    " "<small class="muted aside">"instead of {full_name(catalog.tree, to)}"</small>
  }
  if update.review.donors.get(line.id) is some(donor) {
    " "<small class="muted aside">"from {update.review.reports[donor].name}"</small>
  }
}

view KeepBox(line: Line) {
  <label>
    <input
      type="checkbox"
      aria-label="Keep {line.name} where it is"
      checked={update.review.choices.has(line.id)}
      on.change={if checked { update.choose(line.id, :keep) } else { update.take_back(line.id) }}
    />
    "Keep"
  </label>
}

view KeepAll() {
  live moved = update.review.members(:moved).size
  live kept = update.review.choices.count((_, choice) => choice == :keep)

  <span class="muted kept">"{@kept.with_commas()} kept by a pin"</span>
  <button class="small" disabled={@kept == @moved} on.click={update.keep_all(true)}>
    "Keep all"
  </button>
  <button class="small" disabled={@kept == 0} on.click={update.keep_all(false)}>"Keep none"</button>
}
