// The pane on the right, which shows whatever the person is busy with.
import ../state/selection
import ./findings_panel { FindingsPanel }
import ./shelf_panel { ShelfPanel }

pub view Details() {
  if selection.shelf is some(shelf) {
    <ShelfPanel key={shelf} shelf={shelf}/>
  } else {
    <FindingsPanel/>
  }
}
