// Lists the empty categories that would go and those that stay, before any is deleted.
import widgets/dialog
import ../rules/names { full_name }
import ../rules/sweep { Reason, Sweep }
import ../state/catalog
import ../state/sweeping

pub view SweepDialog(lists: Sweep) {
  <dialog.Dialog aria-label="Delete empty categories" class="sweep" on.close={sweeping.cancel()}>
    <h2 tabindex="-1" autofocus>"Delete empty categories"</h2>
    if catalog.shows_stand_ins {
      <p class="alert warning" role="alert">
        "Your saved apps can't be read, so nothing can be deleted. Other apps are shown in their "
        "place, and a category that looks empty may hold some of yours. Try again later, or open "
        "your apps from Files."
      </p>
      <footer><button on.click={sweeping.cancel()}>"Close"</button></footer>
    } else {
      <Lists lists={lists}/>
    }
  </dialog.Dialog>
}

view Lists(lists: Sweep) {
  (going, staying) = (lists.going, lists.staying)

  <div class="well" tabindex="0" role="group" aria-label="Empty categories">
    <h3 aria-live="polite">
      if going.is_empty() { "None" } else { {categories_text(going.size)} }
      " would go"
    </h3>
    if going.is_empty() and staying.is_empty() {
      <p class="muted">"No category is empty now."</p>
    }
    <ul class="going">
      for id in going { <li>{full_name(catalog.tree, id)}</li> }
    </ul>
    if not staying.is_empty() { <h3>"{categories_text(staying.size)} would stay"</h3> }
    <ul class="staying">
      for spared in staying {
        <li>
          {full_name(catalog.tree, spared.id)}
          " "
          <small class="muted">{reason_text(spared.reason)}</small>
        </li>
      }
    </ul>
  </div>
  <footer>
    <button on.click={sweeping.cancel()}>
      if going.is_empty() { "Close" } else { "Cancel" }
    </button>
    if not going.is_empty() {
      <button
        class="danger"
        aria-busy={sweeping.confirm.running}
        on.click={sweeping.confirm(lists)}
      >
        "Delete {categories_text(going.size)}"
      </button>
    }
  </footer>
}

fn categories_text(count: Int) -> Text { count.with_noun("category", "categories") }

fn reason_text(reason: Reason) -> Text {
  match reason {
    :starved => "It's starved."
    :under(top) => "It's under {full_name(catalog.tree, top)}, which is starved."
    :pinned => "An app that isn't in this catalog is pinned to it, or under it."
  }
}
