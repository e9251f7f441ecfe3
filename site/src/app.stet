// A click track editor, which unfolds a score's repeats so that any passage can be looped.
import widgets/toasts
import widgets/tooltips
import ./state/library
import ./state/selection
import ./state/speaker { Speaker, WebAudio }
import ./views/deck { Deck }
import ./views/inspector { Inspector }
import ./views/played { PlayedTrack }
import ./views/problems { Refused }
import ./views/toolbar { Toolbar }
import ./views/written { WrittenTrack }

with Speaker = WebAudio {}

view Page() {
  <div class="app">
    <Toolbar/>
    <main>
      <WrittenTrack/>
      <Inspector bars={library.bars} span={selection.span}/>
      match library.outcome {
        :playable(performance) => <PlayedTrack performance={performance}/>
        :refused(explanation) => <Refused explanation={explanation}/>
      }
    </main>
    <Deck/>
    <toasts.ToastList/>
    <tooltips.Tooltips/>
  </div>
}
