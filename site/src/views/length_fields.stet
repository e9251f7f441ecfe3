// The fields that make a bar shorter than its meter, or longer by a fermata.
import widgets/toasts
import ../rules/meter { Length, Meter, parse_length }
import ../rules/names { bar_text }
import ../rules/pulse { meter_at }
import ../rules/score { Bar, Fermata, Short, max_added }
import ../state/library
import ./inspector { Field }
import ./number_field { NumberField }

const usual_lengths = ["1/4", "2/4", "3/4", "1/8", "3/8", "1/16"]

// A bar is one kind or the other, so a length in either field takes the place of the other's.
pub view ShortField(bars: [Bar], at: Size) {
  live meter = meter_at(bars, at)
  live pickup = if bars[at].short is some(:pickup(length)) { some(length) } else { none }
  live cut = if bars[at].short is some(:cut(length)) { some(length) } else { none }

  fn set_short(short: Short?) { library.try_change_bar(at, bar => bar.short = short) }

  <Field name="Short bar">
    "pickup"
    <LengthField
      aria-label="Pickup length"
      meter={@meter}
      length={@pickup}
      on.enter={set_short(value.map(length => Short.pickup(length)))}
    />
    "or cut to"
    <LengthField
      aria-label="Cut length"
      meter={@meter}
      length={@cut}
      on.enter={set_short(value.map(length => Short.cut(length)))}
    />
    if bars[at].short is not none {
      <button aria-label="Make the bar whole" on.click={set_short(none)}>"Whole"</button>
    }
    <datalist id="usual-lengths">
      for length in usual_lengths { <option value={length}></option> }
    </datalist>
  </Field>
}

// `on.enter` is given none if a length has been cleared.
view LengthField(meter: Meter, length: Length?, on.enter: Length?, ...input) {
  fn read_entry(typed: Str) {
    if parse_length(typed) is some(entry) { return on.enter(entry) }
    if not typed.is_blank() {
      toasts.show(
        "“{typed}” isn't a length. It takes whole sixteenths, as in 1/4, 3/8 or 1/16.",
        kind: :error,
      )
    } else if length is not none {
      on.enter(none)
    }
  }

  <input
    list="usual-lengths"
    value={length.map(it => meter.length_text(it)) else ""}
    on.change={read_entry(value)}
    ...
  />
}

pub view FermataField(bars: [Bar], at: Size) {
  live adds = bars[at].fermata?.adds else 1

  fn set_fermata(fermata: Fermata?) { library.try_change_bar(at, bar => bar.fermata = fermata) }

  <Field name="Fermata">
    "on beat"
    <NumberField
      name="Fermata's beat"
      number={bars[at].fermata.map(it => it.beat + 1)}
      least={1}
      most={meter_at(bars, at).beats.size}
      reason="The meter of {bar_text(bars, at)} has no other beats."
      on.enter={set_fermata(value.map(number => Fermata { beat: number - 1, adds: @adds }))}
      inputmode="numeric"
    />
    if bars[at].fermata is some(fermata) {
      "adds"
      <NumberField
        name="Beats added"
        number={fermata.adds}
        least={1}
        most={max_added}
        on.enter={if value is some(count) { set_fermata(Fermata { ..fermata, adds: count }) }}
        type="number"
      />
      <button aria-label="Remove the fermata" on.click={set_fermata(none)}>"Remove"</button>
    }
  </Field>
}
