// The controls for repeats, endings and jumps. A sign that stands at the start of a bar goes on the
// first one that's selected, and a sign for the end of a bar goes on the last.
import ../rules/edits
import ../rules/score { Bar, Jump, Span, Target, max_ending, max_times }
import ../rules/sections { own_ending }
import ../state/library
import ./inspector { Field }
import ./notation { Coda, Segno }
import ./number_field { NumberField }

pub view RepeatField(bars: [Bar], span: Span) {
  live last = bars[span.last]

  <Field name="Repeat">
    <Toggle
      is_on={bars[span.first].opens_repeat}
      on.flip={library.change_bar(span.first, bar => bar.opens_repeat = value)}
    >
      "Starts here"
    </Toggle>
    <Toggle
      is_on={@last.closes_repeat is not none}
      on.flip={library.change_bar(
        span.last,
        bar => bar.closes_repeat = if value { 2 } else { none },
      )}
    >
      "Ends here"
    </Toggle>
    // Under one of the repeat's own endings, the brackets say how many times it's played.
    if @last.closes_repeat is some(times) and own_ending(bars, span.last).is_empty() {
      "×"
      <NumberField
        name="Times played"
        number={times}
        least={2}
        most={max_times}
        on.enter={
          if value is some(count) {
            library.change_bar(span.last, bar => bar.closes_repeat = count)
          }
        }
        type="number"
      />
    }
  </Field>
}

pub view EndingField(bars: [Bar], span: Span) {
  <Field name="Ending">
    for number in 1..=max_ending {
      <button
        aria-label="Ending {number}"
        aria-pressed={edits.has_ending(bars, span, number)}
        on.click={library.change(score => edits.toggle_ending(edit score, span, number))}
      >
        "{number}."
      </button>
    }
  </Field>
}

pub view SignsField(bars: [Bar], span: Span) {
  <Field name="Signs">
    <Toggle
      is_on={bars[span.first].has_segno}
      on.flip={library.change_bar(span.first, bar => bar.has_segno = value)}
      data-tip="Segno"
    >
      <Segno/>
    </Toggle>
    <Toggle
      is_on={bars[span.first].has_coda}
      on.flip={library.change_bar(span.first, bar => bar.has_coda = value)}
      data-tip="Coda"
    >
      <Coda/>
    </Toggle>
    <Toggle
      is_on={bars[span.last].has_to_coda}
      on.flip={library.change_bar(span.last, bar => bar.has_to_coda = value)}
    >
      "To Coda"
    </Toggle>
    <Toggle
      is_on={bars[span.last].has_fine}
      on.flip={library.change_bar(span.last, bar => bar.has_fine = value)}
    >
      "Fine"
    </Toggle>
  </Field>
}

pub view JumpField(bars: [Bar], at: Size) {
  live targets = targets_from(bars, at)

  fn set_jump(jump: Jump?) { library.change_bar(at, bar => bar.jump = jump) }

  fn aim_at(choice: Str) {
    target = @targets.first_where(it => it.text() == choice) else return set_jump(none)
    set_jump(Jump { ..(bars[at].jump else Jump { target }), target })
  }

  <Field name="Jump">
    <select
      aria-label="Jump"
      value={bars[at].jump?.target.text() else "No jump"}
      on.change={aim_at(value)}
    >
      <option value="No jump">"No jump"</option>
      for choice in @targets.map(target => target.text()) {
        <option value={choice}>{choice}</option>
      }
    </select>
    if bars[at].jump is some(jump) {
      <select
        aria-label="Play until"
        value={jump.goal}
        on.change={set_jump(Jump { ..jump, goal: value })}
      >
        <option value="once">"just once"</option>
        <option value="fine">"al Fine"</option>
        <option value="coda">"al Coda"</option>
      </select>
      <label>
        <input
          type="checkbox"
          checked={jump.takes_repeats}
          on.change={set_jump(Jump { ..jump, takes_repeats: checked })}
        />
        "Take the repeats again"
      </label>
    }
  </Field>
}

// A jump's own target is offered even if that mark has gone, so that the field can show it.
fn targets_from(bars: [Bar], at: Size) -> List<Target> {
  var targets: List<Target> = [:start, :segno]
  for bar in bars[..at + 1] {
    if not bar.mark.is_empty() and not targets.has(:mark(bar.mark)) {
      targets.push(:mark(bar.mark))
    }
  }

  if bars[at].jump is some(jump) and not targets.has(jump.target) { targets.push(jump.target) }
  targets
}

view Toggle(is_on: Bool, on.flip: Bool, children: view(), ...button) {
  <button aria-pressed={is_on} on.click={on.flip(not is_on)} ...>children()</button>
}
