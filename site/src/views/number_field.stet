// A field for a whole number. It reads the text itself, since a field that's tied to a number
// refuses one without saying which it would take.
import unicode
import widgets/toasts

// `on.enter` is given none if the field has been emptied. `reason` is added to a refusal.
pub view NumberField(
  name: Str,
  number: Int?,
  least: Int,
  most: Int,
  reason: Str = "",
  on.enter: Int?,
  ...input,
) {
  fn read_entry(typed: Str) {
    if typed.is_blank() { return on.enter(none) }
    if whole_number(typed) is some(entry) and least <= entry <= most { return on.enter(entry) }
    toasts.show("{name} takes a whole number from {least} to {most}. {reason}".trim(), kind: :error)
  }

  <input
    aria-label={name}
    min="{least}"
    max="{most}"
    value={number.map(it => "{it}") else ""}
    on.change={read_entry(value)}
    ...
  />
}

// A keyboard may give the digits of any script.
pub fn whole_number(typed: Str) -> Int? {
  var plain = ""
  for char in unicode.trim(typed).chars {
    if unicode.digit_value(char) is some(digit) {
      plain.add("{digit}")
    } else {
      plain.push_char(char)
    }
  }

  plain.to_int()
}

expect [" 90 ", "９０", "٩٠"].all(typed => whole_number(typed) == 90)
