// The played track, which is drawn to scale in time. Ribbons join it to the written bars.
import ../rules/cues { cues, passage_from }
import ../rules/names { name_at }
import ../rules/performance { Performance }
import ../rules/score { Span }
import ../rules/tempo { clock_text }
import ../state/player
import ./looper { Looper }
import ./notation { pass_color }
import ./scale { left_of, percent, width_of }
import ./scrolling { keep_in_sight }

// The track scrolls sideways if its bars would average fewer pixels than this.
const narrowest_bar = 28

pub view PlayedTrack(performance: Performance) {
  <section class="panel played" aria-labelledby="played-title">
    <header>
      <h2 id="played-title">"As played"</h2>
      <p>
        "{performance.bars_in(performance.whole()).with_noun("bar", "bars")}, {clock_text(performance.length())}"
      </p>
      <p class="hint">"Click to play from a bar. Drag, or press a mark, to loop."</p>
    </header>
    <div id="reel">
      <div
        class="tape"
        style.min-width="{max(performance.played.size, performance.bars.size) * narrowest_bar}px"
      >
        <Ribbons performance={performance}/>
        <Looper performance={performance}>
          <Lane performance={performance}/>
          <Playhead length={performance.length()}/>
        </Looper>
        <Marks performance={performance}/>
      </div>
    </div>
  </section>
}

view Ribbons(performance: Performance) {
  <div class="ruler" aria-hidden="true">
    for at, bar in performance.bars key at {
      <span class.marked={not bar.mark.is_empty()} class.now={player.bar?.written == at}>
        name = name_at(performance.bars, at)
        if name.is_pickup { "→{name.number}" } else { "{name.number}" }
      </span>
    }
  </div>
  <svg viewBox="0 0 100 100" preserveAspectRatio="none" aria-hidden="true">
    for stretch in performance.stretches() key stretch.first {
      <path
        class="ribbon"
        d={ribbon_outline(performance, stretch)}
        data-pass={pass_color(performance.played[stretch.first].pass)}
      />
    }
    <path
      class="thread"
      d={ribbon_outline(performance, Span { first: player.cursor, last: player.cursor })}
    />
  </svg>
}

fn ribbon_outline(performance: Performance, stretch: Span) -> Text {
  written = performance.played[stretch.first].written
  top_left = percent(written, performance.bars.size)
  top_right = percent(written + stretch.count(), performance.bars.size)
  left = left_of(performance, stretch)
  right = percent(performance.played[stretch.last].end(), performance.length())
  "M{top_left} 0 C{top_left} 55 {left} 45 {left} 100 H{right} C{right} 45 {top_right} 55 {top_right} 0Z"
}

view Lane(performance: Performance) {
  <ol id="lane" aria-label="Played bars">
    for at, bar in performance.played key at {
      span = Span { first: at, last: at }
      <li
        aria-label={bar.title()}
        data-pass={pass_color(bar.pass)}
        class.leapt-to={bar.arrival != :onward}
        style.left="{left_of(performance, span)}%"
        style.width="{width_of(performance, span)}%"
      >
        if bar.name.is_pickup {
          <small>"pickup"</small>
          <b>"to {bar.name.number}"</b>
        } else {
          <b>"{bar.name.number}"</b>
        }
        <small>{ordinal(bar.pass)}</small>
      </li>
    }
  </ol>
}

view Playhead(length: Int) {
  live time = player.bar.map(bar => F64(bar.start) + player.through_bar * F64(bar.length)) else 0.0

  task stay_in_sight {
    restart on player.cursor

    await keep_in_sight("playhead", "reel")
  }

  <span id="playhead" class="playhead" style.left="{100.0 * @time / F64(length)}%"></span>
}

view Marks(performance: Performance) {
  <div class="cues">
    for cue in cues(performance) key cue.at {
      passage = passage_from(performance, cue.at)
      <button
        class="cue plain"
        aria-label="Loop {cue.mark}, pass {cue.pass}"
        on.click={player.loop_over(passage)}
        style.left="{left_of(performance, passage)}%"
        style.width="{width_of(performance, passage)}%"
      >
        <b class="mark">{cue.mark}</b>
        <span>{clock_text(cue.time)}</span>
      </button>
    }
  </div>
}

fn ordinal(number: Int) -> Text {
  match if number % 100 is 11..=13 { 0 } else { number % 10 } {
    1 => "{number}st"
    2 => "{number}nd"
    3 => "{number}rd"
    else => "{number}th"
  }
}

expect [1, 2, 3, 4, 12, 21].map(ordinal) == ["1st", "2nd", "3rd", "4th", "12th", "21st"]
