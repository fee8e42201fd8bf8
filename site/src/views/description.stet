// An app's description, which is folded to a few lines if it's longer.
import browser

pub view Description(text: Str) {
  var is_open = false
  var is_cut = false

  fn measure(element: HTMLElement) {
    ResizeObserver(_ => @is_cut = element.scroll_height > element.client_height + 1)
      .observe(element)
  }

  // It's taken to be cut until it's measured, so that the button stays, and keeps the focus.
  fn toggle() {
    @is_open = not @is_open
    @is_cut = true
  }

  <div class="description" class.is-cut={@is_cut and not @is_open}>
    // Another text may have the same height when it's folded, so it's measured afresh.
    <div key={text} class="text" class.folded={not @is_open} on.mount={measure(element)}>
      {text}
    </div>
    if @is_open or @is_cut {
      <button class="link" aria-expanded={@is_open} on.click={toggle()}>
        if @is_open { "Show less" } else { "Read all" }
      </button>
    }
  </div>
}
