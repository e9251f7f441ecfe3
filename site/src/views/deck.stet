// The controls for playing, along the bottom of the window.
import icons { Icon }
import ../state/library
import ../state/player
import ../state/practice
import ./beat { Lamps, Readout }
import ./loop_controls { CountInControls, LoopControls }

pub view Deck() {
  <footer class="deck dark">
    <div class="transport">
      <button
        class="icon ghost"
        aria-label="Back to the start"
        disabled={player.bar is none}
        on.click={player.rewind()}
      >
        <Icon name={icons.skip_back}/>
      </button>
      <PlayButton/>
      <div class="beat">
        if player.bar is some(bar) {
          <Lamps bar={bar}/>
          <Readout bar={bar}/>
        } else {
          <p class="muted">"There's nothing to play until the signs are mended."</p>
        }
      </div>
    </div>
    if library.performance is some(performance) { <LoopControls performance={performance}/> }
    <CountInControls settings={practice.settings}/>
  </footer>
}

pub view PlayButton() {
  <button
    class="play primary"
    aria-label={if player.is_playing { "Pause" } else { "Play" }}
    disabled={player.bar is none}
    on.click={player.toggle()}
  >
    <Icon name={if player.is_playing { icons.pause } else { icons.play }}/>
  </button>
}
