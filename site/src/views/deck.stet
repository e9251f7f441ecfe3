// The controls for playing, along the bottom of the window.
import icons { Icon }
import ../state/library
import ../state/player
import ../state/practice
import ./beat { Lamps, Readout }
import ./loop_controls { CountInControls, LoopControls }
import ./stage { Stage }

pub view Deck() {
  var shows_stage = false

  <footer class="deck dark">
    <div class="transport">
      <button
        class="icon ghost"
        aria-label="Back to the start"
        disabled={player.bar is none}
        on.click={player.rewind()}
      >
        <Icon name={icons.skip_back}/>
      </button>
      <PlayButton/>
      <div class="beat">
        if player.bar is some(bar) {
          <Lamps bar={bar}/>
          <Readout bar={bar}/>
        } else {
          <p class="muted">"There's nothing to play until the signs are mended."</p>
        }
      </div>
      <button
        class="icon ghost"
        aria-label="Show a big beat"
        data-tip="Show a big beat"
        disabled={player.bar is none}
        on.click={@shows_stage = true}
      >
        <Icon name={icons.maximize_2}/>
      </button>
    </div>
    if library.performance is some(performance) { <LoopControls performance={performance}/> }
    <CountInControls settings={practice.settings}/>
  </footer>
  if @shows_stage and library.performance is some(performance) {
    <Stage performance={performance} on.close={@shows_stage = false}/>
  }
}

pub view PlayButton(...button) {
  // The click may stop during a press, as when that saves an entry. So this is what the button
  // showed when the pointer went down.
  var showed_pause: Bool? = none

  fn press(event: PointerEvent) {
    shown = @showed_pause.take()
    is_by_key = event.click_count == 0
    is_pause = if is_by_key { player.is_playing } else { shown else player.is_playing }
    if is_pause { player.pause() } else { player.play() }
  }

  <button
    class="play primary"
    aria-label={if player.is_playing { "Pause" } else { "Play" }}
    disabled={player.bar is none}
    on.pointerdown={@showed_pause = player.is_playing}
    on.click={press(event)}
    ...
  >
    <Icon name={if player.is_playing { icons.pause } else { icons.play }}/>
  </button>
}
