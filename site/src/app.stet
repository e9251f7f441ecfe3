// A click track editor, which unfolds a score's repeats so that any passage can be looped.
import ./state/library
import ./state/selection
import ./state/speaker { Speaker, WebAudio }
import ./views/deck { Deck }
import ./views/inspector { Inspector }
import ./views/played { PlayedTrack }
import ./views/written { WrittenTrack }

with Speaker = WebAudio {}

view Page() {
  <div class="app">
    <h1>{library.score.title}</h1>
    <main>
      <WrittenTrack/>
      <Inspector span={selection.span}/>
      if library.outcome is :playable(performance) { <PlayedTrack performance={performance}/> }
    </main>
    <Deck/>
  </div>
}
