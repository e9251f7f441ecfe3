// A bar's meter and tempo follow from its own signs and from the bar before it. So two runs
// of bars that start alike, and have the same signs, stay alike.
part of edits

spec fn has_same_signs(one: Bar, other: Bar) -> Bool {
  one.meter == other.meter and one.tempo == other.tempo
}

proof fn stay_alike(bars: [Bar], at: Size, was: [Bar], from: Size, ahead: Size) {
  require at + ahead < bars.size and from + ahead < was.size
  require every i in at + 1..=at + ahead { has_same_signs(bars[i], was[i - at + from]) }
  require has_same_marking(bars, at, was, from)
  claim has_same_marking(bars, at + ahead, was, from + ahead)

  if ahead > 0 {
    stay_alike(bars, at, was, from, ahead - 1)
    carries_on(bars, at + ahead)
  }
}

proof fn start_alike(bars: [Bar], was: [Bar], count: Size) {
  require count <= bars.size and count <= was.size
  require every i in 0..count { has_same_signs(bars[i], was[i]) }
  claim every i in 0..count { has_same_marking(bars, i, was, i) }
}

proof fn end_alike(bars: [Bar], at: Size, was: [Bar], from: Size) {
  require bars.size - at == was.size - from and has_same_marking(bars, at, was, from)
  require every i in at + 1..bars.size { has_same_signs(bars[i], was[i - at + from]) }
  claim every i in at..bars.size { has_same_marking(bars, i, was, i - at + from) }

  prove every i in at..bars.size { has_same_marking(bars, i, was, i - at + from) } by {
    stay_alike(bars, at, was, from, i - at)
  }
}

proof fn blanks_carry_on(bars: [Bar], from: Size, at: Size) {
  require from <= at < bars.size and every i in from + 1..=at { has_same_signs(bars[i], Bar {}) }
  claim has_same_marking(bars, at, bars, from)

  if from < at {
    blanks_carry_on(bars, from, at - 1)
    carries_on(bars, at)
  }
}

proof fn after_inserting(bars: [Bar], was: [Bar], at: Size, count: Size) {
  require count >= 1 and was.size >= max(at, 1) and bars.size == was.size + count
  require every i in 0..at { has_same_signs(bars[i], was[i]) }
  require every i in max(at, 1)..at + count { has_same_signs(bars[i], Bar {}) }
  require every i in max(at, 1) + count..bars.size { has_same_signs(bars[i], was[i - count]) }
  require at > 0 or has_same_signs(bars[0], Bar { meter: was[0].meter, tempo: was[0].tempo })
  require at > 0 or has_same_signs(bars[count], Bar {})
  claim every i in 0..at { has_same_marking(bars, i, was, i) }
  claim every i in at..at + count { has_same_marking(bars, i, was, max(at - 1, 0)) }
  claim every i in at + count..bars.size { has_same_marking(bars, i, was, i - count) }

  start_alike(bars, was, at)
  prove every i in at..at + count { has_same_marking(bars, i, was, max(at - 1, 0)) } by {
    blanks_carry_on(bars, max(at - 1, 0), i)
  }

  if at < was.size {
    carries_on(bars, at + count)
    carries_on(was, at)
    end_alike(bars, at + count, was, at)
  }
}

proof fn after_deleting(bars: [Bar], was: [Bar], span: Span) {
  spec at = span.first
  spec from = span.last + 1

  require from <= was.size and bars.size == was.size - span.count()
  require every i in 0..at { has_same_signs(bars[i], was[i]) }
  require every i in at + 1..bars.size { has_same_signs(bars[i], was[i - at + from]) }
  require if at < bars.size { has_same_marking(bars, at, was, from) }

  claim every i in 0..at { has_same_marking(bars, i, was, i) }
  claim every i in at..bars.size { has_same_marking(bars, i, was, i + span.count()) }

  start_alike(bars, was, at)
  if at < bars.size { end_alike(bars, at, was, from) }
}

proof fn after_duplicating(bars: [Bar], was: [Bar], first: Size, end: Size) {
  spec count = end - first

  require first < end <= was.size and bars.size == was.size + count
  require every i in 0..end { has_same_signs(bars[i], was[i]) }
  require every i in end + 1..bars.size { has_same_signs(bars[i], was[i - count]) }
  require has_same_marking(bars, end, was, first)

  claim every i in 0..end { has_same_marking(bars, i, was, i) }
  claim every i in first..end { has_same_marking(bars, i + count, was, i) }
  claim every i in end..was.size { has_same_marking(bars, i + count, was, i) }

  start_alike(bars, was, end)
  prove every i in first..was.size { has_same_marking(bars, i + count, was, i) } by {
    stay_alike(bars, end, was, first, i - first)
  }
}

// The bars before `end` have stayed where they were, and those from `moved` on have been shifted.
proof fn others_keep_their_beats(bars: [Bar], was: [Bar], end: Size, moved: Size, shift: Int) {
  require has_whole_glides(was) and end <= was.size and end <= bars.size and moved <= was.size
  require bars.size == was.size + shift and bars.size <= max_bars and was.size <= max_bars
  require every i in 0..end {
    has_same_marking(bars, i, was, i)
      and has_same_shape(bars[i], was[i])
      and bars[i].glide == was[i].glide
  }

  require continues_glide(was, end) or not continues_glide(bars, end)
  require every i in moved..was.size {
    has_same_marking(bars, i + shift, was, i)
      and has_same_shape(bars[i + shift], was[i])
      and (bars[i + shift].glide == was[i].glide or i == moved and continues_glide(was, i))
  }

  claim every i in 0..end {
    glide_meets(was, i, end, end) or keeps_its_beats(bars, i, was, i)
  }

  claim every i in moved..was.size {
    glide_meets(was, i, moved, moved) or keeps_its_beats(bars, i + shift, was, i)
  }

  prove every i in 0..end {
    glide_meets(was, i, end, end) or keeps_its_beats(bars, i, was, i)
  } by {
    if not glide_meets(was, i, end, end) { moves_along(bars, was, 0, i) }
  }

  prove every i in moved..was.size {
    glide_meets(was, i, moved, moved) or keeps_its_beats(bars, i + shift, was, i)
  } by {
    if not glide_meets(was, i, moved, moved) { moves_along(bars, was, shift, i) }
  }
}

spec fn differ_only_in_numbers(bars: [Bar], was: [Bar]) -> Bool {
  bars.size == was.size and every i, bar in bars { bar == Bar { ..was[i], number: bar.number } }
}

// However a piece is renumbered, each beat of each bar is as long as it was.
pub proof fn numbers_change_no_beat(score: Score, was: Score) {
  require differ_only_in_numbers(score.bars, was.bars)
  claim every i in 0..was.bars.size { keeps_its_beats(score.bars, i, was.bars, i) }

  start_alike(score.bars, was.bars, was.bars.size)
  others_keep_their_beats(score.bars, was.bars, was.bars.size, was.bars.size, 0)
}
