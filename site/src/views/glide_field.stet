// The field for a rit. or an accel.
import widgets/toasts
import ../rules/edits
import ../rules/names { BarName, find_bar, is_numbered, name_at, ranges_of, span_text }
import ../rules/pulse { glide_span, pulse_at }
import ../rules/score { Bar, GlideGoal, Span }
import ../rules/tempo { max_bpm, min_bpm }
import ../state/library
import ./inspector { Field }
import ./number_field { NumberField, whole_number }

const most_listed_ranges = 6

// If the selected bars are within a glide, this changes it. Otherwise it writes one over them.
pub view GlideField(bars: [Bar], span: Span) {
  live reach = if glide_span(bars, span.first) is some(found) and found.has(span.last) {
    some(found)
  } else {
    none
  }

  live goal = @reach.map(it => pulse_at(bars, it.first).goal_bpm())

  fn write(over: Span, goal: GlideGoal) {
    _ = library.try_change(score => {
      if @reach is not none { edits.remove_glide(edit score, span.first) }
      edits.add_glide(edit score, over, goal)
    })
  }

  fn remove() {
    if @reach is not none {
      library.change(score => edits.remove_glide(edit score, span.first))
    }
  }

  <Field name="Rit./accel.">
    "to"
    <NumberField
      name="Rit. or accel. goal"
      number={@goal}
      least={min_bpm}
      most={max_bpm}
      on.enter={if value is some(goal) { write(@reach else span, goal) } else { remove() }}
      inputmode="numeric"
      placeholder="its goal, over {span_text(bars, span)}"
    />
    // A finger selects only one bar, so this is how it makes a longer glide.
    if @reach is some(reach) and @goal is some(goal) {
      <LastBarField
        bars={bars}
        reach={reach}
        on.enter={write(Span { ..reach, last: value }, goal)}
      />
      <button aria-label="Remove the rit. or accel." on.click={remove()}>"Remove"</button>
    }
  </Field>
}

// This takes a bar's number or a pickup's name, and gives `on.enter` that bar's position.
view LastBarField(bars: [Bar], reach: Span, on.enter: Size) {
  live last = name_at(bars, reach.last)
  live pickup = first_pickup_from(bars, reach.first)

  fn read_entry(typed: Str) {
    if typed.is_blank() { return }
    label = whole_number(typed).map(number => "{number}") else typed.trim().lower_ascii()
    if find_bar(bars, label) is some(at) and at >= reach.first { return on.enter(at) }
    or_name = @pickup.map(it => ", or a name such as “{it.label()}”") else ""
    toasts.show("Through bar takes {numbers_from(bars, reach.first)}{or_name}.", kind: :error)
  }

  if @last.is_pickup { "through the" } else { "through bar" }
  <input
    aria-label="Through bar"
    class.named={@last.is_pickup}
    inputmode={if @pickup is none { "numeric" } else { "text" }}
    value={@last.label()}
    on.change={read_entry(value)}
  />
}

// Says which numbers the bars have from this one on. They may skip, or go down. A range that opens
// with a pickup has the bar that it's named for too.
fn numbers_from(bars: [Bar], first: Size) -> Text {
  ranges = ranges_of(bars, List.filled_by(bars.size - first, ahead => first + ahead))
  numbers = ranges[..min(ranges.size, most_listed_ranges)].map(range => {
    (name_at(bars, range.first).number, name_at(bars, range.last).number)
  })

  if numbers is [(low, high)] { return "a whole number from {low} to {high}" }

  var listed = numbers.map(((low, high)) => if low == high { "{low}" } else { "{low}–{high}" })
  if ranges.size > most_listed_ranges { listed.push("and so on") }

  "the number of a bar ({listed.join(", ")})"
}

fn first_pickup_from(bars: [Bar], first: Size) -> BarName? {
  for at in first..bars.size {
    if not is_numbered(bars, at) { return name_at(bars, at) }
  }

  none
}
