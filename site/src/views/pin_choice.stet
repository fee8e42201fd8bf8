// What becomes of a gone app's pin: it stays, unless it's dropped or handed to a new app.
import unicode
import widgets/combobox
import ../state/update
import ./marks { AppName }

// Typing finds the rest.
const most_offered = 50

fn name_of(id: Str) -> Text { update.review.reports.get(id)?.name else "" }

// The ids of the new apps that could take a pin, and have this text in their names or their ids.
// One with just that id comes first, and then any with just that name.
fn heirs(typed: Str) -> List<Text> {
  wanted = unicode.name_key(typed)
  var found =
    update.free_heirs.filter(id => unicode.name_key("{name_of(id)} {id}").contains(wanted))
  named = Set.of(found.filter(id => unicode.name_key(name_of(id)) == wanted))
  found.sort_by(id => (id != typed, not named.has(id)))
  found.truncate(most_offered)
  found
}

pub view PinChoice(id: Text, name: Str) {
  // A choice takes its control away, and the focus then falls to this box.
  <div class="pin-choice" tabindex="-1">
    match update.review.choices.get(id) {
      some(choice) => {
        <span>
          if choice is :hand_pin(heir) { "Handed to {name_of(heir)}" } else { "Dropped" }
        </span>
        " "
        <button
          class="small"
          aria-label="Take back the choice for {name}"
          on.click={update.take_back(id)}
        >
          "Take back"
        </button>
      }
      none => {
        <span>"Stays"</span>
        " "
        <button
          class="small"
          aria-label="Drop the pin of {name}"
          on.click={update.choose(id, :drop_pin)}
        >
          "Drop"
        </button>
        if not update.free_heirs.is_empty() { <HeirField id={id} name={name}/> }
      }
    }
  </div>
}

view HeirField(id: Text, name: Str) {
  var typed = ""

  live options = heirs(@typed)

  <div class="heir-field">
    <combobox.Combobox
      aria-label="Hand the pin of {name} to"
      placeholder="Hand to a new app"
      mode={:auto_highlight}
      no_options="No new app without a pin has that name."
      text={@typed}
      options={@options}
      on.input={@typed = value}
      on.pick={update.choose(id, :hand_pin(value))}
    >
      view row(heir) {
        <span><AppName id={heir} name={name_of(heir)}/></span>
      }
    </combobox.Combobox>
  </div>
}
