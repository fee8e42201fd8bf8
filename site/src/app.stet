import extra/panes { Pane, Panes }
import widgets/dialog
import widgets/shortcuts
import widgets/toasts
import widgets/tooltips
import ./state/changes
import ./state/selection
import ./views/catalog_pane { CatalogPane }
import ./views/details { Details }
import ./views/outline_pane { OutlinePane }
import ./views/top_bar { TopBar }

const layout = [
  Pane { label: "Outline", size: 300, least: 220 },
  Pane { label: "Catalog", least: 280 },
  Pane { label: "Details", size: 340, least: 280 },
]

type Command = undo | redo | back

const commands = [
  shortcuts.Command { id: Command.undo, label: "Undo", keys: "mod+z" },
  shortcuts.Command { id: Command.redo, label: "Redo", keys: "mod+shift+z" },
  shortcuts.Command { id: Command.back, label: "Cancel, or go back", keys: "escape" },
]

fn run(command: Command) {
  match command {
    :undo => changes.undo()
    :redo => changes.redo()
    :back => selection.go_back()
  }
}

view Page() {
  var listener = shortcuts.Listener()

  <div
    class="app"
    on.keydown={if @listener.press(event, commands) is some(command) { run(command) }}
  >
    <TopBar/>
    <main>
      <Panes panes={layout}>
        view pane(index) {
          match index {
            0 => <OutlinePane/>
            1 => <CatalogPane/>
            else => <Details/>
          }
        }
      </Panes>
    </main>
    <dialog.ConfirmDialog/>
    <toasts.ToastList/>
    <tooltips.Tooltips/>
  </div>
}
