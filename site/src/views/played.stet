// The played track, which is laid out by time. Ribbons join it to the written bars.
import ../rules/cues { cues, passage_from }
import ../rules/names { name_at }
import ../rules/performance { Performance }
import ../rules/score { Span }
import ../rules/tempo { clock_text }
import ../state/player
import ./looper { Looper }
import ./notation { pass_color }
import ./scale { Scale, percent, scale_of }
import ./scrolling { keep_in_sight }

// At most this many pixels of the window's width are beside the track.
const margins = 80

pub view PlayedTrack(performance: Performance) {
  var window_width = Window.size().0
  live scale = scale_of(performance, @window_width - margins)

  task follow_window {
    loop {
      await Window.wait_for(["resize"])
      @window_width = Window.size().0
    }
  }

  <section class="panel played" aria-labelledby="played-title">
    <header>
      <h2 id="played-title">"As played"</h2>
      <p>
        "{performance.bars_in(performance.whole()).with_noun("bar", "bars")}, {clock_text(performance.length())}"
      </p>
      <p class="hint">"Click to play from a bar. Drag, or press a mark, to loop."</p>
    </header>
    <div id="reel" data-starts-afresh="">
      <div class="tape" style.min-width="{@scale.least_width}px">
        <Ribbons performance={performance} scale={@scale}/>
        <Looper performance={performance} scale={@scale}>
          <Lane performance={performance} scale={@scale}/>
          <Playhead scale={@scale}/>
        </Looper>
        <Marks performance={performance} scale={@scale}/>
      </div>
    </div>
  </section>
}

view Ribbons(performance: Performance, scale: Scale) {
  <div class="ruler" aria-hidden="true">
    for at, bar in performance.bars key at {
      <span class.marked={not bar.mark.is_empty()} class.now={player.bar?.written == at}>
        name = name_at(performance.bars, at)
        if name.is_pickup { "→{name.number}" } else { "{name.number}" }
      </span>
    }
  </div>
  <svg viewBox="0 0 100 100" preserveAspectRatio="none" aria-hidden="true">
    for stretch in performance.stretches() key stretch.first {
      <path
        class="ribbon"
        d={ribbon_outline(performance, scale, stretch)}
        data-pass={pass_color(performance.played[stretch.first].pass)}
      />
    }
    <path
      class="thread"
      d={ribbon_outline(performance, scale, Span { first: player.cursor, last: player.cursor })}
    />
  </svg>
}

fn ribbon_outline(performance: Performance, scale: Scale, stretch: Span) -> Text {
  written = performance.played[stretch.first].written
  top_left = percent(written, performance.bars.size)
  top_right = percent(written + stretch.count(), performance.bars.size)
  left = scale.left_of(stretch)
  right = scale.right_of(stretch)
  "M{top_left} 0 C{top_left} 55 {left} 45 {left} 100 H{right} C{right} 45 {top_right} 55 {top_right} 0Z"
}

view Lane(performance: Performance, scale: Scale) {
  <ol id="lane" aria-label="Played bars">
    for at, bar in performance.played key at {
      span = Span { first: at, last: at }
      <li
        aria-label={bar.title()}
        data-pass={pass_color(bar.pass)}
        class.leapt-to={bar.arrival != :onward}
        style.left="{scale.left_of(span)}%"
        style.width="{scale.width_of(span)}%"
      >
        if bar.name.is_pickup {
          <small>"pickup"</small>
          <b>"to {bar.name.number}"</b>
        } else {
          <b>"{bar.name.number}"</b>
        }
        <small>{ordinal(bar.pass)}</small>
      </li>
    }
  </ol>
}

view Playhead(scale: Scale) {
  task stay_in_sight {
    restart on player.cursor

    await keep_in_sight("playhead", "reel")
  }

  <span
    id="playhead"
    class="playhead"
    style.left="{scale.partway_through(player.cursor, player.through_bar)}%"
  ></span>
}

view Marks(performance: Performance, scale: Scale) {
  <div class="cues">
    for cue in cues(performance) key (cue.written, cue.pass) {
      passage = passage_from(performance, cue.at)
      <button
        class="cue plain"
        aria-label="Loop {cue.mark}, pass {cue.pass}"
        on.click={player.loop_over(passage)}
        style.left="{scale.left_of(passage)}%"
        style.width="{scale.width_of(passage)}%"
      >
        <b class="mark">{cue.mark}</b>
        <span>{clock_text(cue.time)}</span>
      </button>
    }
  </div>
}

fn ordinal(number: Int) -> Text {
  match if number % 100 is 11..=13 { 0 } else { number % 10 } {
    1 => "{number}st"
    2 => "{number}nd"
    3 => "{number}rd"
    else => "{number}th"
  }
}

expect [1, 2, 3, 4, 12, 21].map(ordinal) == ["1st", "2nd", "3rd", "4th", "12th", "21st"]
