import widgets/tooltips
import ./views/outline_pane { OutlinePane }

view Page() {
  <div class="app">
    <header class="top-bar"><h1>"Categories That Fill Themselves"</h1></header>
    <main><OutlinePane/></main>
    <tooltips.Tooltips/>
  </div>
}
