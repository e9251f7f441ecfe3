// A bar's meter, tempo and glide follow from its own signs and from the bar before it. So two runs
// of bars that start alike, and have the same signs, stay alike.
part of edits

spec fn has_same_signs(one: Bar, other: Bar) -> Bool {
  one.meter == other.meter and one.tempo == other.tempo and one.glide == other.glide
}

proof fn stay_alike(bars: [Bar], at: Size, was: [Bar], from: Size, ahead: Size) {
  require at + ahead < bars.size and from + ahead < was.size
  require every i in at + 1..=at + ahead { has_same_signs(bars[i], was[i - at + from]) }
  require has_same_marking(bars, at, was, from)
  claim has_same_marking(bars, at + ahead, was, from + ahead)
  claim if keeps_its_pulse(bars, at, was, from) {
    keeps_its_pulse(bars, at + ahead, was, from + ahead)
  }

  if ahead > 0 {
    stay_alike(bars, at, was, from, ahead - 1)
    carries_on(bars, at + ahead)
    carries_on(was, from + ahead)
  }
}

proof fn start_alike(bars: [Bar], was: [Bar], count: Size) {
  require count <= bars.size and count <= was.size
  require every i in 0..count { has_same_signs(bars[i], was[i]) }
  claim every i in 0..count { keeps_its_pulse(bars, i, was, i) }
}

proof fn end_alike(bars: [Bar], at: Size, was: [Bar], from: Size) {
  require bars.size - at == was.size - from and keeps_its_pulse(bars, at, was, from)
  require every i in at + 1..bars.size { has_same_signs(bars[i], was[i - at + from]) }
  claim every i in at..bars.size { keeps_its_pulse(bars, i, was, i - at + from) }

  prove every i in at..bars.size { keeps_its_pulse(bars, i, was, i - at + from) } by {
    stay_alike(bars, at, was, from, i - at)
  }
}

proof fn blanks_carry_on(bars: [Bar], from: Size, at: Size) {
  require from <= at < bars.size and every i in from + 1..=at { has_same_signs(bars[i], Bar {}) }
  claim keeps_its_pulse(bars, at, bars, from)

  if from < at {
    blanks_carry_on(bars, from, at - 1)
    carries_on(bars, at)
  }
}

proof fn after_inserting(bars: [Bar], was: [Bar], at: Size, count: Size) {
  require count >= 1 and was.size >= max(at, 1) and bars.size == was.size + count
  require every i in 0..at { has_same_signs(bars[i], was[i]) }
  require every i in max(at, 1)..at + count { has_same_signs(bars[i], Bar {}) }
  require every i in max(at, 1) + count..bars.size { has_same_signs(bars[i], was[i - count]) }
  require at > 0 or has_same_signs(bars[0], Bar { meter: was[0].meter, tempo: was[0].tempo })
  require at > 0 or has_same_signs(bars[count], Bar { glide: was[0].glide })
  claim every i in 0..at { keeps_its_pulse(bars, i, was, i) }
  claim every i in at..at + count { has_same_marking(bars, i, was, max(at - 1, 0)) }
  claim every i in at + count..bars.size { keeps_its_pulse(bars, i, was, i - count) }

  start_alike(bars, was, at)
  carries_on(bars, 0)
  carries_on(was, 0)
  prove every i in at..at + count { has_same_marking(bars, i, was, max(at - 1, 0)) } by {
    blanks_carry_on(bars, max(at - 1, 0), i)
  }

  if at < was.size {
    blanks_carry_on(bars, max(at - 1, 0), at + count - 1)
    carries_on(bars, at + count)
    carries_on(was, at)
    end_alike(bars, at + count, was, at)
  }
}

proof fn after_deleting(bars: [Bar], was: [Bar], span: Span) {
  spec at = span.first
  spec from = span.last + 1

  require from <= was.size and bars.size == was.size - span.count()
  require every i in 0..at { has_same_signs(bars[i], was[i]) }
  require every i in at + 1..bars.size { has_same_signs(bars[i], was[i - at + from]) }
  require if at < bars.size {
    has_same_marking(bars, at, was, from)
      and bars[at].glide == was[from].glide
      and (bars[at].tempo is not none or was[from].tempo is none)
  }

  claim every i in 0..at { keeps_its_pulse(bars, i, was, i) }
  claim every i in at..bars.size { keeps_its_pulse(bars, i, was, i + span.count()) }

  start_alike(bars, was, at)
  if at < bars.size {
    carries_on(bars, at)
    end_alike(bars, at, was, from)
  }
}

proof fn after_duplicating(bars: [Bar], was: [Bar], first: Size, end: Size) {
  spec count = end - first

  require first < end <= was.size and bars.size == was.size + count
  require every i in 0..end { has_same_signs(bars[i], was[i]) }
  require every i in end + 1..bars.size { has_same_signs(bars[i], was[i - count]) }
  require has_same_marking(bars, end, was, first) and bars[end].glide == was[first].glide
  require bars[end].tempo is not none or was[first].tempo is none

  claim every i in 0..end { keeps_its_pulse(bars, i, was, i) }
  claim every i in first..end { has_same_marking(bars, i + count, was, i) }
  claim every i in end..was.size { keeps_its_pulse(bars, i + count, was, i) }

  start_alike(bars, was, end)
  prove every i in first..was.size { has_same_marking(bars, i + count, was, i) } by {
    stay_alike(bars, end, was, first, i - first)
  }

  // A glide that reaches the end of the copy has its sign in the copy, or else runs through the
  // original. So the copy ends as the original does, and the later bars follow from there.
  end_alike(bars, end - 1 + count, was, end - 1)
}
