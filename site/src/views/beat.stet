// The flashing beat, and the words that say where it is.
import ../rules/performance { PlayedBar }
import ../rules/tempo { bpm_at_speed }
import ../state/player
import ./notation { Marking }

pub view Lamps(bar: PlayedBar) {
  live sounding = player.beat?.index
  live begins = player.beat is some(beat) and beat.clicks and beat.added() == 0

  <div class="lamps" class.counting={player.beat?.is_count_in() else false} aria-hidden="true">
    for index, notes in bar.pulse.meter.beats key index {
      <span class="lamp" class.lit={@sounding == index} style.flex-grow="{notes}">
        // The key starts the flash afresh, even in a bar that has only one beat. A beat that has
        // already begun just stays lit.
        if @sounding == index {
          <span class="flash" class.steady={not @begins} key={player.beat?.start else 0}></span>
        }
        <b>"{index + 1}"</b>
      </span>
    }
  </div>
}

pub view Readout(bar: PlayedBar) {
  live bpm = bpm_at_speed(player.beat?.bpm else bar.pulse.bpm(0), player.speed)

  <p class="readout">
    <b>
      if player.beat?.is_count_in() else false { "Count-in" } else { {bar.title()} }
    </b>
    <span>{bar.pulse.meter.text()}</span>
    <Marking unit={bar.pulse.tempo.unit} bpm={@bpm}/>
  </p>
}
