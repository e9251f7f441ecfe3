// Fills the window with the beat, so that the band can follow it from across the room.
import icons { Icon }
import widgets/dialog
import ../rules/cues { cues, passage_from }
import ../rules/performance { Performance }
import ../rules/score { Span }
import ../state/player
import ../state/practice
import ./beat { Lamps, Readout }
import ./deck { PlayButton }

pub view Stage(performance: Performance, on.close) {
  live cue = cues(performance).filter(it => it.at <= player.cursor).last()

  <dialog.Dialog
    class="stage dark"
    aria-label="Big beat"
    on.close={on.close()}
    on.keydown={press(event)}
  >
    <button class="icon ghost leave" aria-label="Close" on.click={on.close()}>
      <Icon name={icons.x}/>
    </button>
    <div class="place">
      if @cue is some(cue) {
        <b class="mark">{cue.mark}</b>
        <span>{place_in(performance, passage_from(performance, cue.at), player.cursor)}</span>
      }
      if practice.passage is not none { <span class="speed">"{player.speed}%"</span> }
    </div>
    if player.bar is some(bar) {
      <Lamps bar={bar}/>
      <Readout bar={bar}/>
    }
    <div class="start"><PlayButton autofocus/></div>
  </dialog.Dialog>
}

fn place_in(performance: Performance, passage: Span, at: Size) -> Text {
  if performance.played[at].name.is_pickup { return "pickup" }
  "{performance.bars_in(Span { ..passage, last: at })} of {performance.bars_in(passage)}"
}

// A key never leaves a dialog, so the page's own shortcut doesn't hear Space here.
fn press(event: KeyEvent) {
  if event.key != " " { return }
  event.prevent_default()
  if not event.repeat { player.toggle() }
}
