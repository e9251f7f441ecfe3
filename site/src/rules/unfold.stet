// Unfolds the written bars into the order that they're played in, or refuses to.
import ./route {
  Place, first_place, gets_nearer_the_end, has_only_plain_jumps, most_bars_left, next_place,
  obeys_jumps, plain_route_limit,
}
import ./score { Bar, find_coda, find_target, max_bars, max_times }

part proofs/unfold

pub const max_played_bars = 2000

// An endless jump shows itself only when it's taken again. So the search for one goes on for long
// enough to get twice through the longest piece, with all of its repeats.
const max_followed_bars = 2 * max_bars * max_times

// `endless` holds the bars that would be played round and round, starting where a jump lands.
pub type Refusal =
  | endless(circuit: List<Size>)
  | no_target(bar: Size)
  | no_coda(bar: Size)
  | too_long
  | nothing_played

// Where a player who follows the signs is after playing some bars, or none if she has finished.
pub spec fn place_after(bars: [Bar], played: Int) -> Place? {
  claim if result is some(place) { place.bar < bars.size }

  if played <= 0 { first_place(bars) } else { next_place(bars, try place_after(bars, played - 1)) }
}

pub spec fn never_ends(bars: [Bar]) -> Bool {
  every played: Int { place_after(bars, played) is not none }
}

// The player takes the jump in bar `at`, straight after the bar that has this position in the
// route.
pub spec fn takes_jump(bars: [Bar], at: Size, played: Int) -> Bool {
  played >= 0
    and place_after(bars, played) is some(place)
    and place.bar == at
    and place_after(bars, played + 1) is some(next)
    and next.arrival == :jump
}

// From this position on, the route is these bars in this order, and then the same again forever.
spec fn circles_from(bars: [Bar], circuit: [Size], from: Int) -> Bool {
  (every i, bar in circuit { place_after(bars, from + i)?.bar == bar }) and every ahead: Size {
    place_after(bars, from + ahead) == place_after(bars, from + circuit.size + ahead)
  }
}

// The jump in the circuit's last bar is taken on every lap of it.
spec fn jumps_on_every_lap(bars: [Bar], circuit: [Size], from: Int) -> Bool {
  last = circuit.last() else return false
  every lap: Size {
    takes_jump(bars, last, from + lap * circuit.size + circuit.size - 1)
  }
}

// These are the bars that go round, and the last has an al Fine or an al Coda back to the first.
pub spec fn is_circuit(bars: [Bar], circuit: [Size]) -> Bool {
  last = circuit.last() else return false
  last < bars.size
    and bars[last].jump is some(jump)
    and jump.goal != :once
    and find_target(bars, last, jump.target) == circuit[0]
    and any from in 0..max_followed_bars {
      circles_from(bars, circuit, from) and jumps_on_every_lap(bars, circuit, from)
    }
}

// Before the search gives up, a jump lands the player just where and how it has before.
pub spec fn comes_round_in_time(bars: [Bar]) -> Bool {
  any later in 0..=max_followed_bars { lands_again(bars, later) }
}

spec fn lands_again(bars: [Bar], later: Int) -> Bool {
  place_after(bars, later) is some(place)
    and place.arrival == :jump
    and any earlier in 0..later { place_after(bars, earlier) == place }
}

pub spec fn has_lost_sign(bars: [Bar]) -> Bool {
  any at, bar in bars {
    bar.has_to_coda and find_coda(bars, at) is none
      or bar.jump is some(jump) and find_target(bars, at, jump.target) is none
  }
}

// Every sign has somewhere to go, and the route ends after 1 to 2,000 bars.
pub spec fn is_playable(bars: [Bar]) -> Bool {
  not has_lost_sign(bars)
    and place_after(bars, 0) is not none
    and place_after(bars, max_played_bars) is none
}

pub proof fn takes_a_plain_jump_once_at_most(bars: [Bar], at: Size, earlier: Int, later: Int) {
  require at < bars.size and bars[at].jump is some(jump) and jump.goal == :once
  require earlier < later and takes_jump(bars, at, earlier)
  claim not takes_jump(bars, at, later)

  stays_used_up(bars, at, earlier + 1, later)
}

// The player takes a jump that's written at or after bar `at`, and that asks for the repeats.
spec fn asks_for_repeat(bars: [Bar], at: Size, played: Int) -> Bool {
  place_after(bars, played) is some(place)
    and at <= place.bar
    and takes_jump(bars, place.bar, played)
    and bars[place.bar].jump?.takes_repeats == true
}

// After a jump that leaves out the repeats, one that's written before it stays left out until a
// jump taken since asks for it.
pub proof fn stays_left_out(bars: [Bar], at: Size, jumped: Size, earlier: Int, later: Int) {
  require at <= jumped < bars.size and bars[jumped].jump?.takes_repeats == false
  require earlier < later and takes_jump(bars, jumped, earlier)
  require every since in earlier + 1..later { not asks_for_repeat(bars, at, since) }
  claim if place_after(bars, later) is some(place) { place.leaves_out_repeat(at) }

  if earlier + 1 < later { stays_left_out(bars, at, jumped, earlier, later - 1) }

  // Only a jump changes what's left out.
  if place_after(bars, later - 1) is some(before) { obeys_jumps(bars, before) }
}

// Repeats, endings and plain jumps always come to an end, however they're tangled.
pub proof fn ends_without_al_fine_or_al_coda(bars: [Bar]) {
  require bars.size <= max_bars and has_only_plain_jumps(bars)
  claim not never_ends(bars)

  runs_down(bars, plain_route_limit)
}

pub fn unfold(bars: [Bar]) -> List<Place> {
  // The result is the whole of the route, so nothing is added, left out or cut short.
  claim if succeeds {
    every i, place in result { place_after(bars, i) == place }
  }

  claim if succeeds { place_after(bars, result.size) is none }
  claim if succeeds { 1 <= result.size <= max_played_bars }

  // A piece that would go on forever is refused, and no other is refused for that reason.
  claim if never_ends(bars) { fails }
  claim if fails :endless(_) { never_ends(bars) }
  claim if fails :endless(circuit) { is_circuit(bars, circuit) }
  claim if comes_round_in_time(bars) and not has_lost_sign(bars) { fails :endless(_) }

  // A sound piece is never refused.
  claim succeeds == is_playable(bars)

  // Each of the other refusals is true too.
  claim if fails :too_long { place_after(bars, max_played_bars) is not none }
  claim if fails :nothing_played { place_after(bars, 0) is none }
  claim if fails :no_coda(at) {
    at < bars.size and bars[at].has_to_coda and find_coda(bars, at) is none
  }

  claim if fails :no_target(at) {
    at < bars.size and bars[at].jump is some(jump) and find_target(bars, at, jump.target) is none
  }

  if lost_sign(bars) is some(refusal) { fail refusal }
  var places = List<Place>(), next = first_place(bars)
  while next is some(place) {
    invariant next == place_after(bars, places.size) and places.size <= max_followed_bars
    invariant every i, earlier in places { place_after(bars, i) == earlier }
    invariant every i in 0..places.size { not lands_again(bars, i) }

    // A place decides all that follows it, so one that comes twice will keep coming.
    if place.arrival == :jump and places.find(place) is some(earlier) {
      prove every played: Int { place_after(bars, played) is not none } by {
        goes_round(bars, earlier, places.size, played)
      }

      circuit = places[earlier..].map(again => again.bar)
      proof comes_round(bars, circuit, earlier)
      fail Refusal.endless(circuit)
    }

    if places.size == max_followed_bars { fail Refusal.too_long }
    places.push(place)
    next = next_place(bars, place)
  }

  prove every later in places.size..=max_followed_bars { place_after(bars, later) is none }

  if places.size > max_played_bars { fail Refusal.too_long }
  if places.is_empty() { fail Refusal.nothing_played }
  places
}

// The first jump or To Coda that has nowhere to go.
fn lost_sign(bars: [Bar]) -> Refusal? {
  claim result is not some(:endless(_))
  claim (result is not none) == has_lost_sign(bars)

  for at, bar in bars {
    if bar.jump is some(jump) and find_target(bars, at, jump.target) is none {
      return Refusal.no_target(at)
    }

    if bar.has_to_coda and find_coda(bars, at) is none { return Refusal.no_coda(at) }
  }

  none
}
