// Shows that without an al Fine or an al Coda, each bar that's played brings the end nearer.
part of route

pub const plain_route_limit = (max_bars + 1) * (max_bars + 1) * (max_times + 1) * (max_bars + 1)

// Each step uses up a jump, or else enters a later section, starts another round, or reads on.
// These are the digits of one number, so that each outweighs all that come after it.
pub spec fn most_bars_left(bars: [Bar], place: Place) -> Int {
  require place.bar < bars.size <= max_bars
  claim 0 < result < plain_route_limit

  jumps = bars_without_a_taken_jump(place.taken_jumps, bars.size)
  sections = bars.size - section_at(bars, place.bar).first
  rounds = max(max_times - max(place.round, 0), 0)
  ((jumps * (max_bars + 1) + sections) * (max_times + 1) + rounds) * (max_bars + 1)
    + bars.size
    - place.bar
}

spec fn bars_without_a_taken_jump(taken: [Size], size: Size) -> Int {
  claim 0 <= result <= size

  if size == 0 { return 0 }
  bars_without_a_taken_jump(taken, size - 1) + (if taken.has(size - 1) { 0 } else { 1 })
}

proof fn uses_up_a_jump(before: [Size], after: [Size], jumped: Size, size: Size) {
  require not before.has(jumped)
    and every at: Size { after.has(at) == (before.has(at) or at == jumped) }
  claim bars_without_a_taken_jump(after, size)
    == bars_without_a_taken_jump(before, size) - (if jumped < size { 1 } else { 0 })

  if size > 0 { uses_up_a_jump(before, after, jumped, size - 1) }
}

pub proof fn gets_nearer_the_end(bars: [Bar], place: Place, next: Place) {
  require place.bar < bars.size <= max_bars and has_only_plain_jumps(bars)
  require not place.seeks_coda and place.round >= 1 and next_place(bars, place) == next
  claim not next.seeks_coda and next.round >= 1
  claim most_bars_left(bars, next) < most_bars_left(bars, place)

  if next.arrival == :jump {
    // One jump fewer is left, which outweighs the bars that are gone back over.
    uses_up_a_jump(place.taken_jumps, next.taken_jumps, place.bar, bars.size)
  } else {
    (from, to) = (section_at(bars, place.bar).first, section_at(bars, next.bar).first)
    prove from < to
      or from == to
        and (place.round < next.round <= max_times
          or place.round == next.round and place.bar < next.bar)
  }
}
