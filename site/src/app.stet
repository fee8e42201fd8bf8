import extra/panes { Pane, Panes }
import widgets/tooltips
import ./views/outline_pane { OutlinePane }
import ./views/shelves { Shelves }

const layout = [
  Pane { label: "Outline", size: 300, least: 220 },
  Pane { label: "Shelves", least: 280 },
]

view Page() {
  <div class="app">
    <header class="top-bar"><h1>"Categories That Fill Themselves"</h1></header>
    <main>
      <Panes panes={layout}>
        view pane(index) {
          if index == 0 { <OutlinePane/> } else { <section class="pane"><Shelves/></section> }
        }
      </Panes>
    </main>
    <tooltips.Tooltips/>
  </div>
}
