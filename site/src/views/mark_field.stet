// The field for a bar's rehearsal mark.
import ../rules/edits
import ../rules/score { Bar, Mark }
import ../state/library
import ./inspector { Field }

pub view MarkField(bars: [Bar], at: Size) {
  fn set_mark(name: Mark) {
    _ = library.try_change(score => edits.set_mark(edit score, at, name))
  }

  <Field name="Mark">
    <input
      aria-label="Rehearsal mark"
      placeholder="A, Verse…"
      maxlength="12"
      value={bars[at].mark}
      on.change={set_mark(value.trim())}
    />
  </Field>
}
