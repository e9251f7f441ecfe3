// The field for a rit. or an accel.
import ../rules/edits
import ../rules/pulse { glide_span, pulse_at }
import ../rules/score { Bar, GlideGoal, Span }
import ../rules/tempo { max_bpm, min_bpm }
import ../state/library
import ./inspector { Field }
import ./number_field { NumberField }

// If the selected bars are within a glide, this changes it. Otherwise it writes one over them.
pub view GlideField(bars: [Bar], span: Span) {
  live reach = if glide_span(bars, span.first) is some(found) and found.has(span.last) {
    some(found)
  } else {
    none
  }

  live goal = @reach.map(it => pulse_at(bars, it.first).goal_bpm())

  fn write(over: Span, goal: GlideGoal) {
    _ = library.try_change(score => {
      if @reach is not none { edits.remove_glide(edit score, span.first) }
      edits.add_glide(edit score, over, goal)
    })
  }

  fn remove() {
    if @reach is not none {
      library.change(score => edits.remove_glide(edit score, span.first))
    }
  }

  <Field name="Rit./accel.">
    "to"
    <NumberField
      name="Rit. or accel. goal"
      number={@goal}
      least={min_bpm}
      most={max_bpm}
      on.enter={if value is some(goal) { write(@reach else span, goal) } else { remove() }}
      inputmode="numeric"
      placeholder="its goal, over {span.name()}"
    />
    // A finger selects only one bar, so this is how it makes a longer glide.
    if @reach is some(reach) and @goal is some(goal) {
      "through bar"
      <NumberField
        name="Through bar"
        number={reach.last + 1}
        least={reach.first + 1}
        most={bars.size}
        on.enter={if value is some(last) { write(Span { ..reach, last: last - 1 }, goal) }}
        inputmode="numeric"
      />
      <button aria-label="Remove the rit. or accel." on.click={remove()}>"Remove"</button>
    }
  </Field>
}
