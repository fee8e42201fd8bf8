// The apps that a category loses to earlier siblings, and those that it takes from later ones.
import icons { Icon }
import ../rules/categories { Category, Id }
import ../rules/findings { is_starved, move_above, victims_of }
import ../rules/names { shelf_name }
import ../state/catalog
import ../state/changes
import ./marks { ProblemIcon, ShelfLink, apps_text }

pub view Losses(category: Category) {
  intake = catalog.intakes.get(category.id) else return

  if intake.thefts.is_empty() { return }

  <section class="losses">
    if is_starved(category, intake) {
      <h3><ProblemIcon problem={:starved}/>"Starved by earlier siblings"</h3>
    } else {
      <h3>"Lost to earlier siblings"</h3>
    }
    <p>"It accepts {apps_text(intake.wanted())}, and gets {intake.received.with_commas()}."</p>
    <div class="bar" aria-hidden="true">
      if intake.received > 0 { <span style.flex-grow={intake.received}></span> }
      for theft in intake.thefts { <span class="stolen" style.flex-grow={theft.count}></span> }
    </div>
    <ul class="lines">
      for theft in intake.thefts {
        <li>
          <span><ShelfLink shelf={theft.thief}/>" takes {theft.count.with_commas()}"</span>
          <button
            class="small"
            aria-label="Move above {shelf_name(catalog.tree, theft.thief)}"
            on.click={changes.propose(move_above(category, theft.thief))}
          >
            <Icon name={icons.arrow_up_to_line}/>"Move above"
          </button>
        </li>
      }
    </ul>
  </section>
}

pub view Takings(thief: Id) {
  live victims = victims_of(thief, catalog.intakes)

  if @victims.is_empty() { return }
  <section class="takings">
    <h3>"Taken from later siblings"</h3>
    <ul class="lines">
      for (victim, count) in @victims key victim {
        <li><span>"{apps_text(count)} that " <ShelfLink shelf={victim}/> " also accepts"</span></li>
      }
    </ul>
  </section>
}
