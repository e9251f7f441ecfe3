// Points out what's wrong with a piece.
import icons { Icon }
import ../rules/doubts { doubts }
import ../rules/names { bar_text, ranges_of, span_title }
import ../rules/outcome { Explanation }
import ../rules/performance { Performance }
import ../rules/score { Jump }
import ../state/library
import ../state/selection

// This takes the place of the played track.
pub view Refused(explanation: Explanation) {
  <section class="panel refused" role="alert">
    <Icon name={if explanation.circuit.is_empty() { icons.signpost } else { icons.infinity }}/>
    <div>
      <h2>{explanation.title}</h2>
      <p>{explanation.detail}</p>
      if not explanation.circuit.is_empty() {
        ranges = ranges_of(library.bars, explanation.circuit)
        route = ranges.map(range => span_title(library.bars, range)).join(" → ")
        <p id="circuit" class="circuit" data-starts-afresh="">
          <span>"{route} → and round again"</span>
        </p>
      }
      if explanation.culprit is some(at) {
        <div class="row">
          <button on.click={selection.show(at)}>"Show {bar_text(library.bars, at)}"</button>
          if not explanation.circuit.is_empty() {
            <button on.click={take_once(at)}>"Take the jump just once"</button>
          }
        </div>
      }
    </div>
  </section>
}

fn take_once(at: Size) {
  library.change_bar(at, bar => bar.jump = bar.jump.map(jump => Jump { ..jump, goal: :once }))
}

pub view Doubts(performance: Performance) {
  <div id="doubts" class="doubts" data-starts-afresh="" role="status">
    for doubt in doubts(performance) key doubt.bar {
      <button class="plain" on.click={selection.show(doubt.bar)}>
        <Icon name={icons.triangle_alert}/>
        {doubt.text}
      </button>
    }
  </div>
}
