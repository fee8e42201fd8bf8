// Opens and downloads the apps and the outline.
import browser
import icons { Icon }
import uploads
import widgets/dialog
import widgets/toasts
import ../rules/catalog_files { BadFile, read_apps, read_outline, write_apps, write_outline }
import ../rules/outline { Outline }
import ../rules/tree { Tree }
import ../sample/sample_outline { sample_outline }
import ../state/catalog
import ../state/drafts
import ../state/edits
import ../state/saving
import ../state/selection
import ../state/update
import ./marks { CloseButton, apps_text }

pub view FilesDialog(on.close) {
  var problem = ""

  // `use` returns false if the person thinks better of it.
  fn open(files: [File], use: fn(Str) -> Bool fails BadFile) {
    file = files.first() else return
    @problem = ""
    is_used = {
      await use(await Files.read_text(file) else fail BadFile { reason: "It isn't UTF-8 text." })
    } catch error {
      @problem = "{Files.name(file)} wasn't opened. {error.reason}"
      return
    }

    if is_used { await on.close() }
  }

  fn use_outline(outline: Outline) {
    if await start_over_with(outline) { await on.close() }
  }

  fn use_sample_apps() {
    detail = "Your own apps will be removed from this browser. The outline stays as it is."
    if await dialog.confirm(
      "Go back to the sample apps?",
      detail: detail,
      accept: "Use the sample",
      is_destructive: true,
    ) {
      @problem = if await saving.use_sample_apps() {
        ""
      } else {
        "This browser wouldn't remove your apps."
      }
    }
  }

  <dialog.Dialog aria-label="Files" class="files" on.close={on.close()}>
    <header><h2>"Files"</h2><CloseButton on.close={on.close()}/></header>
    <p class="muted">"Your work is saved in this browser, and nothing is sent anywhere."</p>
    if not @problem.is_empty() { <p class="alert danger" role="alert">{@problem}</p> }
    <section>
      <h3>"Apps"</h3>
      <p>
        "Open a CSV file with the columns name, description and tags, and perhaps id. "
        "Commas or semicolons separate an app's tags, and so does a # after a space. "
        "The file takes the place of the {apps_text(catalog.apps.size)} here now"
        if not catalog.shows_sample_apps { ", once you've reviewed what would change" }
        ". The download adds each app's category."
      </p>
      <div class="row">
        <uploads.FileButton
          accept=".csv,.tsv,text/csv"
          multiple={false}
          on.files={await open(value, text => await open_apps(text))}
        >
          <Icon name={icons.upload}/>"Open apps"
        </uploads.FileButton>
        <button on.click={download(write_apps(catalog.outline, catalog.apps), "apps.csv")}>
          <Icon name={icons.download}/>"Download apps"
        </button>
        if not catalog.shows_sample_apps {
          <button on.click={await use_sample_apps()}>"Use the sample apps"</button>
        }
      </div>
    </section>
    <section>
      <h3>"Outline"</h3>
      <p>"The categories, the pins and the limit, to keep or to pass to another volunteer."</p>
      <div class="row">
        <uploads.FileButton
          accept=".json,application/json"
          multiple={false}
          on.files={await open(value, text => await start_over_with(read_outline(text)))}
        >
          <Icon name={icons.upload}/>"Open outline"
        </uploads.FileButton>
        <button on.click={download(write_outline(catalog.outline), "outline.json")}>
          <Icon name={icons.download}/>"Download outline"
        </button>
        <button on.click={await use_outline(Outline(Tree()))}>"Start empty"</button>
        <button on.click={await use_outline(sample_outline())}>"Use the sample outline"</button>
      </div>
    </section>
  </dialog.Dialog>
}

fn open_apps(text: Str) -> Bool {
  // The page only says that the apps are sorted once the browser has said that they're on disk.
  claim before toasts.show() {
    last Storage.set_file(_, file) returned true and file is not none
  }

  found = read_apps(text)
  if not catalog.shows_sample_apps {
    update.begin(found)
    return true
  }

  if not await saving.replace_apps(found) {
    fail BadFile { reason: "This browser has no room for it." }
  }

  toasts.show("Sorted {apps_text(found.size)}.", kind: :success)
  true
}

// It only asks if there's work to lose.
fn may_start_over() -> Bool {
  is_untouched = catalog.outline == sample_outline() or catalog.outline == Outline(Tree())
  if is_untouched and not drafts.has_changes { return true }
  var detail = "Undo brings back its categories and pins, but only until you leave this page or change the outline in another tab."
  if drafts.has_changes { detail += " The category that you're writing will be lost." }
  await dialog.confirm(
    "Replace your outline?",
    detail: detail,
    accept: "Replace it",
    is_destructive: true,
  )
}

// Returns false if the person keeps their outline. An id means another category in another outline,
// so nothing that was chosen is kept.
fn start_over_with(outline: Outline) -> Bool {
  if not await may_start_over() { return false }
  if edits.replace_outline(outline) { selection.clear() }
  true
}

fn download(text: Str, name: Str) { Files.download(File([text], name)) }
