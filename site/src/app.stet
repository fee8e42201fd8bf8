import extra/panes { Pane, Panes }
import widgets/toasts
import widgets/tooltips
import ./views/details { Details }
import ./views/outline_pane { OutlinePane }
import ./views/shelves { Shelves }
import ./views/top_bar { TopBar }

const layout = [
  Pane { label: "Outline", size: 300, least: 220 },
  Pane { label: "Shelves", least: 280 },
  Pane { label: "Details", size: 340, least: 280 },
]

view Page() {
  <div class="app">
    <TopBar/>
    <main>
      <Panes panes={layout}>
        view pane(index) {
          match index {
            0 => <OutlinePane/>
            1 => <section class="pane"><Shelves/></section>
            else => <Details/>
          }
        }
      </Panes>
    </main>
    <toasts.ToastList/>
    <tooltips.Tooltips/>
  </div>
}
