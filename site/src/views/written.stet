// The written track, which is laid out like a rhythm chart.
import ../rules/names { BarName, count_numbered, name_at }
import ../rules/pulse { Pulse, pulse_at }
import ../rules/score { Bar, continues_glide }
import ../rules/sections { own_ending }
import ../state/library
import ../state/player
import ../state/practice
import ../state/selection
import ./keys { BarsPanel }
import ./notation { Coda, FermataSign, Marking, Segno, TimeSignature, pass_color }
import ./problems { Doubts }
import ./scrolling { hold_tracks_still, keep_in_sight }
import ./typing { ActsOnPress, has_moved }

pub view WrittenTrack() {
  live passes = library.performance?.passes_by_bar() else []

  // The drag may end anywhere in the window.
  action drag_from(at: Size, event: PointerEvent) {
    restart if running

    selection.select(at, extends: event.shift)
    await Window.wait_for(["pointerup", "pointercancel"])
    if selection.span.count() > 1 { selection.loop_it() }
  }

  fn drag_to(at: Size, event: PointerEvent) {
    if drag_from.running and has_moved(event) { selection.select(at, extends: true) }
  }

  task hold_still {
    run while drag_from.running

    await hold_tracks_still()
  }

  <BarsPanel class="panel written" aria-labelledby="written-title">
    <header>
      <h2 id="written-title">"As written"</h2>
      <p>{count_numbered(library.bars, library.bars.size).with_noun("bar", "bars")}</p>
      <p class="hint">"Click a bar to edit it. Drag to loop."</p>
    </header>
    <ActsOnPress
      id="sheet"
      class="staves"
      data-starts-afresh=""
      role="listbox"
      aria-label="Written bars"
      aria-multiselectable="true"
      aria-activedescendant="bar-{selection.active + 1}"
      tabindex="0"
      on.keydown={move_selection(event)}
    >
      for at, bar in library.bars key at {
        <WrittenBar
          at={at}
          name={name_at(library.bars, at)}
          bar={bar}
          pulse={pulse_at(library.bars, at)}
          opens_ending={at == 0 or library.bars[at - 1].ending != bar.ending}
          ends_glide={not continues_glide(library.bars, at + 1)}
          directions={directions_at(library.bars, at)}
          passes={@passes.get(at) else []}
          on.pointerdown={if event.button == 0 and not event.touch { drag_from(at, event) }}
          on.pointerenter={drag_to(at, event)}
          on.pointerup={if event.touch { selection.select(at) }}
        />
      }
    </ActsOnPress>
    if library.performance is some(performance) { <Doubts performance={performance}/> }
  </BarsPanel>
}

fn move_selection(event: KeyEvent) {
  match event.key {
    "ArrowLeft" => selection.show(selection.active - 1, extends: event.shift)
    "ArrowRight" => selection.show(selection.active + 1, extends: event.shift)
    "Home" => selection.show(0, extends: event.shift)
    "End" => selection.show(library.bars.size - 1, extends: event.shift)
    "Enter" => selection.loop_it()
    else => return
  }

  event.prevent_default()
}

view WrittenBar(
  at: Size,
  name: BarName,
  bar: Bar,
  pulse: Pulse,
  opens_ending: Bool,
  ends_glide: Bool,
  directions: Str,
  passes: [Int],
  ...div,
) {
  live is_typed = bar.number is not none and not name.is_pickup

  <div
    id="bar-{at + 1}"
    class="bar"
    class.looped={practice.looped_bars.has(at)}
    class.circling={library.problem?.circuit.has(at) else false}
    class.culprit={library.problem?.culprit == at}
    role="option"
    aria-selected={selection.span.has(at)}
    aria-description={if @is_typed { some("Its number is typed") } else { none }}
    ...
  >
    <div class="above">
      if not bar.mark.is_empty() { <b class="mark">{bar.mark}</b> }
      if bar.has_segno { <Segno/> }
      if bar.has_coda { <Coda/> }
      if at == 0 or bar.tempo is not none {
        <Marking unit={pulse.tempo.unit} bpm={pulse.tempo.bpm}/>
      }
      match bar.short {
        some(:pickup(length)) => <i>"{pulse.meter.length_text(length)} pickup"</i>
        some(:cut(length)) => <i>"cut to {pulse.meter.length_text(length)}"</i>
        none => {}
      }
    </div>
    if bar.glide is some(sign) {
      <div class="glide">
        if sign is :starts(goal) { <i>"{glide_word(pulse)} to {goal}"</i> }
        <span
          class="reach"
          class.ends={ends_glide}
          role="img"
          aria-label="{glide_word(pulse)} {if ends_glide { "ends" } else { "goes on" }}"
        ></span>
      </div>
    }
    if bar.is_ending() {
      <div class="ending" class.opens={opens_ending} class.closes={bar.closes_repeat is not none}>
        if opens_ending { {bar.ending.map(number => "{number}.").join(" ")} }
      </div>
    }
    <Staff at={at} bar={bar} pulse={pulse}/>
    <div class="below">
      <span class="bar-number" class.typed={@is_typed}>{name.label()}</span>
      <span class="passes" role="img" aria-label="played {passes.size.with_noun("time", "times")}">
        for pass in passes { <span data-pass={pass_color(pass)}></span> }
      </span>
      <i>{directions}</i>
    </div>
  </div>
}

view Staff(at: Size, bar: Bar, pulse: Pulse) {
  <div class="staff" class.held={bar.fermata is not none}>
    if bar.opens_repeat {
      <span class="repeat" role="img" aria-label="Repeat starts"></span>
    }
    if at == 0 or bar.meter is not none { <TimeSignature meter={pulse.meter}/> }
    <div class="beats">
      for index in pulse.first_beat()..=pulse.last_beat() {
        <Slash pulse={pulse} index={index}/>
      }
      if player.bar?.written == at { <Playhead at={at}/> }
    </div>
    if bar.closes_repeat is not none {
      <span class="repeat closes" role="img" aria-label="Repeat ends"></span>
    }
  </div>
}

// A fermata's beats have room after its own, so that the playhead keeps an even pace.
view Slash(pulse: Pulse, index: Size) {
  added = pulse.added_after(index)

  <span
    class="slash"
    class.begun={pulse.meter.sixteenths_before(index) < pulse.extent.start}
    style.flex-grow="{pulse.held_in(index)}"
  >
    if added > 0 {
      <span class="fermata"><FermataSign beat={index + 1}/><small>"+{added}"</small></span>
    }
  </span>
  if added > 0 {
    <span class="hold" style.flex-grow="{added * pulse.meter.sixteenths_in(index)}"></span>
  }
}

view Playhead(at: Size) {
  task stay_in_sight {
    run while player.is_playing

    await keep_in_sight("bar-{at + 1}", "sheet")
  }

  <span class="playhead" style.left="{100.0 * player.through_bar}%"></span>
}

fn glide_word(pulse: Pulse) -> Text {
  if pulse.goal_bpm() > pulse.tempo.bpm { "accel." } else { "rit." }
}

// The words at the end of a bar. A repeat's own endings say how often it's played.
fn directions_at(bars: [Bar], at: Size) -> Text {
  bar = bars[at]
  var words = List<Text>()
  if bar.closes_repeat is some(times) and times > 2 and own_ending(bars, at).is_empty() {
    words.push("×{times}")
  }

  if bar.has_fine { words.push("Fine") }
  if bar.has_to_coda { words.push("To Coda") }
  if bar.jump is some(jump) { words.push(jump.text()) }
  if bar.jump is some(jump) and jump.takes_repeats { words.push("with repeats") }
  words.join(", ")
}
