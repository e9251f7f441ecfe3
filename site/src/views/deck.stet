// The controls for playing, along the bottom of the window.
import icons { Icon }
import ../state/library
import ../state/player
import ../state/practice
import ./beat { Lamps, Readout }
import ./loop_controls { CountInControls, LoopControls }
import ./stage { Stage }
import ./typing { TwoWayButton }

pub view Deck() {
  var shows_stage = false

  <footer class="deck dark">
    <div class="transport">
      <button
        class="icon ghost"
        aria-label="Back to the start"
        disabled={player.bar is none}
        on.click={player.rewind()}
      >
        <Icon name={icons.skip_back}/>
      </button>
      <PlayButton/>
      <div class="beat">
        if player.bar is some(bar) {
          <Lamps bar={bar}/>
          <Readout bar={bar}/>
        } else {
          <p class="muted">"There's nothing to play until the signs are mended."</p>
        }
      </div>
      <button
        class="icon ghost"
        aria-label="Show a big beat"
        data-tip="Show a big beat"
        disabled={player.bar is none}
        on.click={@shows_stage = true}
      >
        <Icon name={icons.maximize_2}/>
      </button>
    </div>
    if library.performance is some(performance) { <LoopControls performance={performance}/> }
    <CountInControls settings={practice.settings}/>
  </footer>
  if @shows_stage and library.performance is some(performance) {
    <Stage performance={performance} on.close={@shows_stage = false}/>
  }
}

// The click may stop while this is held down, at an edit or at the end of the piece.
pub view PlayButton(...button) {
  <TwoWayButton
    class="play primary"
    aria-label={if player.is_playing { "Pause" } else { "Play" }}
    disabled={player.bar is none}
    is_on={player.is_playing}
    on.press={if value { player.pause() } else { player.play() }}
    ...
  >
    <Icon name={if player.is_playing { icons.pause } else { icons.play }}/>
  </TwoWayButton>
}
