// Suggested ways to split a shelf, each with the counts that it promises.
import icons { Icon }
import ../rules/categories { Id }
import ../rules/splits { Split }
import ../rules/suggestions { is_divisible, suggest }
import ../state/catalog
import ../state/changes
import ./marks { ProblemIcon }

// A crowded shelf gets suggestions at once, and any other when they're asked for.
pub view SplitOffers(shelf: Id) {
  var is_asked = false

  live count = catalog.shelving.count(shelf)
  live limit = catalog.outline.shelf_limit

  if @count < 2 { return }
  <section>
    if @count > @limit {
      <h3>
        <ProblemIcon problem={:crowded}/>"Crowded: {(@count - @limit).with_commas()} over the limit"
      </h3>
    }
    if @count > @limit or @is_asked {
      <Suggestions shelf={shelf} on.accept={@is_asked = false}/>
    } else {
      <p>
        <button class="small" on.click={@is_asked = true}>
          <Icon name={icons.split}/>"Suggest a split"
        </button>
      </p>
    }
  </section>
}

view Suggestions(shelf: Id, on.accept) {
  var skipped = List<Text>()

  live splits = suggest(catalog.outline, catalog.apps, shelf, skipped: @skipped)

  if not @skipped.is_empty() {
    <p class="muted skipped">
      "Leaving out {@skipped.map(tag => "#{tag}").join(", ")}. "
      <button class="link" on.click={@skipped.clear()}>"Use every tag"</button>
    </p>
  }
  if @splits.is_empty() {
    <p class="muted">
      if is_divisible(catalog.outline, catalog.apps, shelf, skipped: @skipped) {
        "The tags that divide these apps would be starved, since earlier categories take most of their apps. "
      } else {
        "No tag divides these apps. "
      }
      "Try a subcategory that asks for a word."
    </p>
  }
  for split in @splits key split.tags {
    <Offer split={split} on.skip={@skipped.push(value)} on.accept={on.accept()}/>
  }
}

// While the pointer or the focus is on an offer, the shelves show what it would do.
view Offer(split: Split, on.skip: Text, on.accept) {
  live shelves = "{split.sizes().size} shelves"

  task end_glimpse { await changes.end_when_stopped(:glimpse) }

  fn accept() {
    if changes.carry_out(split.change()) { on.accept() }
  }

  fn skip(tag: Str) {
    changes.glimpse(none)
    on.skip(tag)
  }

  <article
    class="offer"
    on.pointerenter={if not event.touch { changes.glimpse(split.change()) }}
    on.pointerleave={changes.glimpse(none)}
  >
    <header>
      <p><strong>{@shelves}</strong> <span class="muted">" · {split.evenness()}% even"</span></p>
      <button
        class="small"
        aria-label="Split into {@shelves}"
        on.click={accept()}
        on.focus={changes.glimpse(split.change())}
        on.blur={changes.glimpse(none)}
      >
        "Split"
      </button>
    </header>
    <ul>
      for part, tag in split.tags key tag {
        <li>
          <Share label="#{tag}" count={split.counts[part]} largest={split.largest()}/>
          <button
            class="icon ghost small"
            aria-label="Leave out #{tag}"
            data-tip="Suggest splits without this tag"
            on.click={skip(tag)}
          >
            <Icon name={icons.x}/>
          </button>
        </li>
      }
      <li class="rest">
        <Share label="The rest stay" count={split.staying} largest={split.largest()}/>
      </li>
    </ul>
  </article>
}

view Share(label: Str, count: Int, largest: Int) {
  <span class="label">{label}</span>
  <span class="length" style.width="{100 * count / max(largest, 1)}%"></span>
  <span class="promised" class.over={count > catalog.outline.shelf_limit}>
    {count.with_commas()}
  </span>
}
