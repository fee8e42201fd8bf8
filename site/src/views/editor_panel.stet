// The form for a category's name and condition, with a preview of what saving it would do.
import widgets/combobox { MultiSelect, Option }
import ../rules/categories { Id, root }
import ../rules/conditions { Condition, Term }
import ../rules/draft { Draft }
import ../rules/names { full_name }
import ../rules/vocabulary { Usage, completions, vocabulary }
import ../state/catalog
import ../state/changes
import ../state/drafts
import ../state/selection
import ./effects { Effects }
import ./marks { Panel, apps_text }

pub view EditorPanel(draft: Draft) {
  // What's typed in each of the three fields, and isn't a term yet.
  var typed_all = ""
  var typed_any = ""
  var typed_none = ""

  live unfinished = [@typed_all, @typed_any, @typed_none].first_where(text => not text.is_blank())
  live id = draft.original?.id else catalog.tree.next_id
  live parent = catalog.tree.get(@id)?.parent else draft.parent
  live known = vocabulary(catalog.apps.filter(app => catalog.tree.route(app).has(@parent)))
  live can_save = drafts.has_name and @unfinished is none and changes.preview is not none

  fn save() {
    change = copy (drafts.change else return)
    saved_id = @id
    if @can_save and changes.carry_out(change) {
      drafts.close()
      selection.show_shelf(saved_id)
    }
  }

  condition = draft.condition

  <Panel title={if draft.original is none { "New category" } else { "Edit category" }}>
    <form id="category" class="editor" on.submit={save()}>
      <label>
        "Name"
        <input autofocus autocomplete="off" value={draft.name} on.input={drafts.set_name(value)}/>
      </label>
      <p class="muted">
        if @parent == root {
          "Which apps does it accept?"
        } else {
          "Which apps in {full_name(catalog.tree, @parent)} does it accept?"
        }
        if condition.is_empty() { " With no tags or words, it accepts them all." }
      </p>
      <TermField
        label="Has all of"
        typed={edit @typed_all}
        terms={condition.all_of}
        known={@known}
        on.change={drafts.set_condition(Condition { ..condition, all_of: value })}
      />
      <TermField
        label="Has any of"
        typed={edit @typed_any}
        terms={condition.any_of}
        known={@known}
        on.change={drafts.set_condition(Condition { ..condition, any_of: value })}
      />
      <TermField
        label="Has none of"
        typed={edit @typed_none}
        terms={condition.none_of}
        known={@known}
        on.change={drafts.set_condition(Condition { ..condition, none_of: value })}
      />
    </form>
    <section>
      if changes.preview is some(preview) {
        <Effects preview={preview} shelves={preview.outline.tree.branch(@id)}/>
      } else if catalog.tree.has(@id) {
        <p>"This category has changed since the form was opened. Cancel, and edit it again."</p>
      } else {
        <p>"This category's place in the outline has gone, so it can't be saved."</p>
      }
    </section>
    view footer() {
      <footer>
        if @unfinished is some(text) {
          <small class="muted">"Pick or clear “{text.trim()}”."</small>
        } else if not drafts.has_name {
          <small class="muted">"It needs a name."</small>
        }
        <button on.click={drafts.close()}>"Cancel"</button>
        <button class="primary" form="category" disabled={not @can_save}>"Save"</button>
      </footer>
    }
  </Panel>
}

view TermField(label: Str, edit typed: Text, terms: [Term], known: [Usage], on.change: List<Term>) {
  live offered = completions(known, @typed, 12)

  <div class="term-field">
    <span aria-hidden="true">{label}</span>
    <MultiSelect
      aria-label={label}
      placeholder="A #tag or a word"
      no_options="Add one tag or word at a time."
      chosen={Set.of(terms).keys().map(term => option_for(term))}
      options={@offered.map(usage => option_for(usage.term))}
      on.search={@typed = value}
      on.change={on.change(value.map(option => term_for(option)))}
    >
      view row(option) {
        count = @offered.first_where(usage => usage.term == term_for(option))?.app_count else 0
        <span class="offered">{option.label} <small class="muted">{apps_text(count)}</small></span>
      }
    </MultiSelect>
  </div>
}

// An option's value begins with a character that says which kind of term it is.
fn option_for(term: Term) -> Option {
  Option { value: "{if term is :tag(_) { "#" } else { "=" }}{term.text()}", label: term.label() }
}

fn term_for(option: Option) -> Term {
  text = option.value[1..]
  if option.value.starts_with("#") { :tag(text) } else { :word(text) }
}
