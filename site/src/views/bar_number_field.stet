// The field for a bar's number.
import ../rules/names { name_at }
import ../rules/score { Bar, TypedNumber, max_typed_number }
import ../state/library
import ./inspector { Field }
import ./number_field { NumberField }

// An empty field shows the number that the bar counts on to.
pub view BarNumberField(bars: [Bar], at: Size) {
  live name = name_at(bars, at)

  fn set_number(number: TypedNumber?) { library.try_change_bar(at, bar => bar.number = number) }

  <Field name="Number">
    if not @name.is_pickup {
      <NumberField
        name="Bar number"
        number={bars[at].number}
        least={1}
        most={max_typed_number}
        on.enter={set_number(value)}
        inputmode="numeric"
        placeholder="{@name.number}"
      />
    } else if bars[at].number is some(number) {
      "A pickup has none, so {number} is set aside."
      <button aria-label="Remove the number" on.click={set_number(none)}>"Remove"</button>
    } else {
      "A pickup is named for the next bar."
    }
  </Field>
}
