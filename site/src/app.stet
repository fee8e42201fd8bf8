import router
import extra/panes { Pane, Panes }
import widgets/dialog
import widgets/shortcuts
import widgets/toasts
import widgets/tooltips
import ./rules/sweep { Sweep }
import ./state/catalog
import ./state/changes
import ./state/drafts
import ./state/edits
import ./state/history
import ./state/saving
import ./state/selection
import ./state/sweeping
import ./state/update
import ./views/catalog_pane { CatalogPane }
import ./views/details { Details }
import ./views/files_dialog
import ./views/outline_pane { OutlinePane }
import ./views/review_dialog { ReviewDialog }
import ./views/sweep_dialog { SweepDialog }
import ./views/top_bar { TopBar }

// Only the Files dialog may put a whole outline in place of this one, pins and all. Any other
// control has to go through `Outline.after`, whose claims say what its change may do, or else Undo
// and Redo.
claim never uses edits.replace_outline except [files_dialog.start_over_with]
claim never uses saving.save_outline except [edits.apply, edits.replace_outline, history.take_step]

// Only a review changes the apps and the pins together, and only Undo and Redo take that back.
claim never uses edits.accept_update except [update.accept]
claim never uses saving.save_update except [edits.accept_update, history.take_step]

// Empty categories are only deleted by `confirm`, which has to read the saved apps first.
claim never uses Sweep.change except [sweeping.confirm]

const stacked = [
  Pane { label: "Catalog", least: 120 },
  Pane { label: "Details", size: 300, least: 48 },
]

const side_by_side = [
  Pane { label: "Outline", size: 300, least: 220 },
  Pane { label: "Catalog", least: 280 },
  Pane { label: "Details", size: 340, least: 280 },
]

type Command = undo | redo | back

const commands = [
  shortcuts.Command { id: Command.undo, label: "Undo", keys: "mod+z" },
  shortcuts.Command { id: Command.redo, label: "Redo", keys: "mod+shift+z" },
  shortcuts.Command { id: Command.back, label: "Cancel, or go back", keys: "escape" },
]

fn run(command: Command) {
  match command {
    :undo => changes.undo()
    :redo => changes.redo()
    :back => selection.go_back()
  }
}

const narrow_screen = "(max-width: 899px)"

var is_narrow = Window.matches_media(narrow_screen)

task follow_width {
  loop {
    await Window.wait_for(["resize"])
    @is_narrow = Window.matches_media(narrow_screen)
  }
}

task guard_unsaved_work {
  run while drafts.has_changes or saving.is_outline_unsaved

  await router.ask_before_leaving("Leave without saving?")
}

view Page() {
  var listener = shortcuts.Listener()

  <div
    class="app"
    on.keydown={if @listener.press(event, commands) is some(command) { run(command) }}
  >
    <TopBar/>
    <main>
      if catalog.is_loading {
        <p class="loading muted" role="status">"Loading the apps…"</p>
      } else if @is_narrow {
        <Stacked/>
      } else {
        <SideBySide/>
      }
    </main>
    if update.is_open { <ReviewDialog/> }
    if sweeping.is_open { <SweepDialog lists={sweeping.lists}/> }
    <dialog.ConfirmDialog/>
    <toasts.ToastList/>
    <tooltips.Tooltips/>
  </div>
}

view SideBySide() {
  <Panes panes={side_by_side}>
    view pane(index) {
      match index {
        0 => <OutlinePane/>
        1 => <CatalogPane displays={[:shelves, :list]}/>
        else => <Details/>
      }
    }
  </Panes>
}

// The details stay in view on a phone too, since that's where a drag is previewed.
view Stacked() {
  <Panes panes={stacked} is_stacked={true}>
    view pane(index) {
      if index == 0 { <CatalogPane displays={[:shelves, :outline, :list]}/> } else { <Details/> }
    }
  </Panes>
}
