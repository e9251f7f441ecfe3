// A click track editor, which unfolds a score's repeats so that any passage can be looped.
import widgets/dialog
import widgets/toasts
import widgets/tooltips
import ./state/library
import ./state/player
import ./state/selection
import ./state/speaker { Speaker, WebAudio }
import ./views/deck { Deck }
import ./views/inspector { Inspector }
import ./views/keys
import ./views/played { PlayedTrack }
import ./views/problems { Refused }
import ./views/scrolling
import ./views/toolbar { Toolbar }
import ./views/written { WrittenTrack }

with Speaker = WebAudio {}

// Deleting a piece puts another at the same index, so the number of pieces is watched too.
task start_each_piece_afresh {
  restart on library.open_index, library.titles.size

  player.pause()
  player.go_to(0)
  selection.select(0)
  scrolling.put_back_at_start()
}

view Page() {
  <div class="app" on.keydown={keys.press(event)}>
    <Toolbar/>
    <main>
      <WrittenTrack/>
      <Inspector bars={library.bars} span={selection.span}/>
      match library.outcome {
        :playable(performance) => <PlayedTrack performance={performance}/>
        :refused(explanation) => <Refused explanation={explanation}/>
      }
    </main>
    <Deck/>
    <dialog.ConfirmDialog/>
    <toasts.ToastList/>
    <tooltips.Tooltips/>
  </div>
}
