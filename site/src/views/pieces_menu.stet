// The menu of saved pieces, which also moves them in and out of files.
import icons { Icon }
import json
import uploads
import widgets/dialog
import widgets/menus
import widgets/toasts
import ../rules/examples
import ../rules/performance { Performance }
import ../rules/recording
import ../rules/score { Score }
import ../state/library
import ../state/practice

// A piece with every sign on every bar is well under this many bytes.
const largest_file = 2_000_000

pub view PiecesMenu() {
  <menus.Menu class="ghost">
    view label() { <Icon name={icons.list_music}/> "Pieces" }
    for index, title in library.titles key index {
      <menus.RadioItem checked={index == library.open_index} on.click={library.open_piece(index)}>
        {title}
      </menus.RadioItem>
    }
    <hr/>
    <menus.MenuItem on.click={library.add_piece(examples.blank)}>"New piece"</menus.MenuItem>
    <menus.MenuItem on.click={save_file()}>"Save as a file"</menus.MenuItem>
    if library.performance is some(performance) {
      <menus.MenuItem on.click={save_audio(performance)}>
        if practice.passage is none { "Save the click as audio" } else { "Save the loop as audio" }
      </menus.MenuItem>
    }
    <menus.MenuItem on.click={confirm_delete()}>"Delete this piece"</menus.MenuItem>
  </menus.Menu>
  <uploads.FileButton class="ghost" accept=".json" on.files={for file in value { open_file(file) }}>
    <Icon name={icons.folder_open}/>
    "Open"
  </uploads.FileButton>
}

fn save_file() {
  name = "{library.score.shown_title()}.json"
  Files.download(Files.from_bytes(name, "application/json", json.encode(library.score)))
}

action open_file(file: File) {
  queue if running

  text = if Files.size(file) <= largest_file { await Files.read_text(file) } else { none }
  if text is some(contents) and json.try_decode<Score>(contents) is some(piece) {
    library.add_piece(piece)
  } else {
    toasts.show("{Files.name(file)} isn't a piece that this page can read.", kind: :error)
  }
}

action confirm_delete() {
  skip if running

  piece = library.score
  is_sure =
    await dialog.confirm("Delete “{piece.shown_title()}”?", accept: "Delete", is_destructive: true)

  // Another tab may have turned to a different piece in the meantime.
  if is_sure and library.score == piece { library.delete_piece() }
}

fn save_audio(performance: Performance) {
  sound = recording.record(performance, practice.plan(performance, 0)) catch _ {
    return toasts.show(
      "Only up to {recording.max_minutes} minutes can be saved as audio.",
      kind: :error,
    )
  }

  Files.download(Files.from_bytes("{library.score.shown_title()}.wav", "audio/wav", sound))
}
