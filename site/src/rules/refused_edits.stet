// Puts into words why an edit was refused.
import ./edits { GlideClash, Misfit, MovesJump, SharedNumber }
import ./names { bar_text, span_text }
import ./score { Bar }

pub fn explain_clash(bars: [Bar], clash: GlideClash) -> Text {
  match clash {
    :overlaps(glide) =>
      "That would overlap the rit. or accel. in {span_text(bars, glide)}. Remove that one first."
    :splits(glide) => "That's only part of the rit. or accel. in {span_text(bars, glide)}. Select all of it to duplicate it."
    :holds_tempo(glide, bar) => "A rit. or accel. over {span_text(bars, glide)} can't have a tempo in {bar_text(bars, bar)}. Only its first bar can have one."
  }
}

// The bar is named as it is in `bars`, which the refused edit has left alone.
pub fn explain_misfit(bars: [Bar], misfit: Misfit) -> Text {
  (bar, meter, name) = (misfit.bar, misfit.meter, bar_text(bars, misfit.at))
  if bar.short is some(short) and short.length() >= meter.sixteenths() {
    return "That would leave {name} with a length of {meter.length_text(short.length())}, which is no shorter than its meter of {meter.text()}."
  }

  fermata = bar.fermata else panic("only a length or a fermata can fail to fit")
  "That would leave the fermata in {name} without its beat, since beat {fermata.beat + 1} wouldn't start in that bar."
}

pub fn explain_shared_number(shared: SharedNumber) -> Text {
  "That would give two bars the number {shared.number}. Each needs its own, so change a typed number to make room."
}

pub fn explain_moved_jump(bars: [Bar], moved: MovesJump) -> Text {
  "The jump in {bar_text(bars, moved.bar)} would go to the wrong “{moved.mark}”. Rename the other one first."
}
