// The fields for a bar's meter and tempo.
import widgets/toasts
import ../rules/edits
import ../rules/meter { Meter, max_notes }
import ../rules/pulse { meter_at, tempo_at }
import ../rules/score { Bar }
import ../rules/tempo { Tempo, Unit, max_bpm, min_bpm }
import ../state/library
import ./inspector { Field }
import ./number_field { NumberField }

const usual_meters = ["2/4", "3/4", "4/4", "5/4", "2/2", "6/8", "9/8", "12/8", "3+2/8", "2+2+3/8"]

// An empty field shows what's carried over from earlier bars.
pub view MeterField(bars: [Bar], at: Size) {
  fn set_meter(typed: Str) {
    meter = Meter.parse(typed)
    if meter is none and not typed.is_blank() {
      toasts.show(
        "“{typed}” isn't a meter. It takes 1 to {max_notes} notes in all, over 2, 4, 8 or 16, as in 3/4, 6/8 or 2+2+3/8.",
        kind: :error,
      )
    } else {
      library.try_change_bar(at, bar => bar.meter = meter)
    }
  }

  <Field name="Meter">
    <input
      aria-label="Meter"
      list="usual-meters"
      placeholder={meter_at(bars, at).text()}
      value={bars[at].meter?.text() else ""}
      on.change={set_meter(value)}
    />
    <datalist id="usual-meters">
      for meter in usual_meters { <option value={meter}></option> }
    </datalist>
  </Field>
}

pub view TempoField(bars: [Bar], at: Size) {
  live tempo = tempo_at(bars, at)

  fn set_tempo(marking: Tempo?) {
    _ = library.try_change(score => edits.set_tempo(edit score, at, marking))
  }

  <Field name="Tempo">
    <select
      aria-label="Note counted"
      value={@tempo.unit}
      on.change={set_tempo(Tempo { ..@tempo, unit: value })}
    >
      for unit in Unit.all { <option value={unit.name}>{unit.label}</option> }
    </select>
    <NumberField
      name="Tempo"
      number={bars[at].tempo?.bpm}
      least={min_bpm}
      most={max_bpm}
      on.enter={set_tempo(value.map(bpm => Tempo { ..@tempo, bpm }))}
      inputmode="numeric"
      placeholder="{@tempo.bpm}"
    />
  </Field>
}
