import random
import ./shorthand { bars_of }
import ./tangles { between_segno_and_coda, draw_bar, one_of, tangle }

// The numbers of the first hundred bars that are played.
fn order(written: Str) -> Text { order_of(bars_of(written)) }

fn order_of(bars: [Bar]) -> Text {
  var numbers = List<Text>(), next = first_place(bars)
  while numbers.size < 100 and next is some(place) {
    numbers.push("{place.bar + 1}")
    next = next_place(bars, place)
  }

  numbers.join(" ")
}

test "a repeat goes back to its opening sign" {
  expect order("-, -, -") == "1 2 3"
  expect order("-, |:, :|, -") == "1 2 3 2 3 4"
  expect order("-, |: :|x4, -") == "1 2 2 2 2 3"
  expect order("|:, :|, |:, :|x3") == "1 2 1 2 3 4 3 4 3 4"
}

test "with no opening sign, a repeat goes to the start, or to the end of the repeat before it" {
  expect order("-, :|, -, :|") == "1 2 1 2 3 4 3 4"
  expect order("|:, |:, :|, :|") == "1 2 3 2 3 4 4"
}

test "each round takes its own ending" {
  expect order("|:, 1., 1. :|, 2., -") == "1 2 3 1 4 5"
  expect order("|:, 1. 2. :|, 3.") == "1 2 1 2 1 3"
  expect order("|:, 1. 3. :|, 2. :|, 4., -") == "1 2 1 3 1 2 1 4 5"
  expect order("|:, 1. :|, 2., |:, 1. :|, 2.") == "1 2 1 3 4 5 4 6"
}

test "the last ending needs no bracket" {
  expect order("|:, 1. 2. :|, -") == "1 2 1 2 1 3"
  expect order("|:, 1. :|") == "1 2 1"
}

test "a second ending may open the next repeat" {
  expect order("|:, 1. :|, 2. |:, -, :|") == "1 2 1 3 4 5 3 4 5"
  expect order("|:, 1. :|, 2. |:, -, 1. :|, 2.") == "1 2 1 3 4 5 3 4 6"
  expect order("|:, 1. :|, 2. |:, -, 1. :|, 2. DC") == "1 2 1 3 4 5 3 4 6 1 3 4 6"
}

test "a last ending may hold whole repeats, and go on after them" {
  expect order("|:, 1. :|, 2. |: :|, 2., 2. |: :|x3, 2. :|") == "1 2 1 3 3 4 5 5 5 6 6"
  expect order("|:, 1. :|, 2. |: :|, 2. DC, 2. |: :|") == "1 2 1 3 3 4 1 3 4 5 5"
}

test "a repeat that opens under any other ending keeps that bracket for itself" {
  expect order("|:, :|, 1. |:, 1. :|, 2.") == "1 2 1 2 3 4 5"
  expect order("|:, 1. :|, 2., 1. 2. |: :|, 3.") == "1 2 1 3 4 4 5"
  expect order("|:, 1. :|, 2. |: :|, 3., -") == "1 2 1 5"
  expect order("-, 2. |:, :|") == "1 3 3"
}

test "a plain jump is taken once, to the nearest sign or mark" {
  expect order("-, DC, -") == "1 2 1 2 3"
  expect order("segno, segno, DS, segno") == "1 2 3 2 3 4"
  expect order("[A], [B], [C], back-to-B") == "1 2 3 4 2 3 4"
  expect order("-, segno DS, DC") == "1 2 2 3 1 2 3"
}

test "a plain jump that was leapt over is still taken when it's reached" {
  expect order("to-coda, DC al-coda, segno, DS, coda, DS") == "1 2 1 5 6 3 4 3 4 5 6"
}

test "Fine and To Coda count only after a jump that names them" {
  expect order("-, fine, DC al-fine") == "1 2 3 1 2"
  expect order("-, fine to-coda, DC, coda") == "1 2 3 1 2 3 4"
  expect order("-, segno fine, to-coda, DS al-coda, coda, -") == "1 2 3 4 2 3 5 6"
}

test "after a jump, repeats are left out and the last ending is taken, unless it says otherwise" {
  expect order("|:, 1. :|, 2. fine, DC al-fine") == "1 2 1 3 4 1 3"
  expect order("-, |:, :|, DC") == "1 2 3 2 3 4 1 2 3 4"
  expect order("|:, :| fine, DC al-fine with-repeats") == "1 2 1 2 3 1 2 1 2"
  expect order("|: to-coda, :|, DC al-coda with-repeats, coda") == "1 2 1 2 3 1 2 1 4"
}

test "music that's new after a jump takes its repeats" {
  expect order("to-coda, DC al-coda, coda |:, :|") == "1 2 1 3 4 3 4"
  expect order("DC, |: :|") == "1 1 2 2"
}

test "a jump inside a repeat waits for the last round" {
  expect order("fine, |:, :| DC al-fine") == "1 2 3 2 3 1"
}

test "a sign doesn't wait for a round that never comes" {
  expect order("|: DC, 1. 3. :|, 2.") == "1 2 1 1 3"
  expect order("|: fine, 1. 3. :|, 2., DC al-fine with-repeats") == "1 2 1 3 4 1 2 1"
}

test "a To Coda inside a repeat doesn't start the repeat's count again" {
  expect order("|:, segno to-coda, DS al-coda, coda :|") == "1 2 3 4 1 2 3 2 4"
  expect order("|:, 1. :|, 2. |:, 2. segno to-coda, 2. DS al-coda, 2. coda :|")
    == "1 2 1 3 4 5 6 3 4 5 4 6"
}

test "a jump from the second ending can lead to a third" {
  expect order("segno |:, 1. :|, 2. DS, 3., -") == "1 2 1 3 1 4 5"
}

test "a jump into an ending plays that ending" {
  expect order("|:, 1. segno :|, 2., DS") == "1 2 1 3 4 2 1 3 4"
  expect order("|:, 1. segno, 1. :|, 2., DS, -") == "1 2 3 1 4 5 2 3 1 4 5 6"
}

test "a jump into an early ending that leaves out the repeats goes on to the last round" {
  expect order("|:, 1. segno :|, 2. :|, 3., DS") == "1 2 1 3 1 4 5 2 1 4 5"
  expect order("|:, 1. segno :|, 2. :|, 3., DS with-repeats") == "1 2 1 3 1 4 5 2 1 3 1 4 5"
}

test "a jump inside a repeat that asks for it gets all of its rounds, even after a D.C." {
  expect order("|: segno, to-coda, DS al-coda with-repeats, coda :|x3, fine, DC al-fine")
    .ends_with("5 6 1 2 3 1 2 3 4 1 2 3 4 1 2 4 5")
}

test "a Fine in the coda is still sought after a jump on the way there" {
  expect order("to-coda, DC al-coda, coda fine, DC al-fine") == "1 2 1 3 4 1 2 1 3"
}

test "a jump that's met on the way decides the repeats only up to its own bar" {
  scherzo = "segno, to-coda, DS al-coda, coda |:, 1. :|, 2. fine, -, DC al-fine"
  expect order(scherzo) == "1 2 3 1 2 4 5 4 6 7 8 1 2 3 1 2 4 6"
  expect order("{scherzo} with-repeats") == "1 2 3 1 2 4 5 4 6 7 8 1 2 3 1 2 4 5 4 6"
  expect order("segno |:, :| to-coda, DS al-coda with-repeats, coda |:, :| fine, -, DC al-fine")
    == "1 2 1 2 3 1 2 1 2 4 5 4 5 6 7 1 2 3 1 2 1 2 4 5"
}

test "after a jump, the band takes the ending that leads on" {
  expect order("|:, 1. 3. :|, 2., DC, -") == "1 2 1 3 4 1 3 4 5"
  expect order("|:, 1. 3. :|, 2. fine, DC al-fine, -") == "1 2 1 3 4 1 3"
  expect order("|:, 1. 3. segno :|, 2., DS") == "1 2 1 3 4 2 1 3 4"
  expect order("|:, 1. :|, 2. DC, 3.") == "1 2 1 3 1 4"
  expect order("|:, 1. :|, 2., DC") == "1 2 1 3 4 1 3 4"
}

// A stretch of music as a musician knows it, with the bars that she'd play, counted from its first.
table Strain    | written: Str           | in_full: Str    | last_time: Str {
  plain         | "-, -"                 | "0 1"           | "0 1"
  repeated      | "|:, :|"               | "0 1 0 1"       | "0 1"
  vamp          | "|: :|x3"              | "0 0 0"         | "0"
  two_endings   | "|:, 1., 1. :|, 2."    | "0 1 2 0 3"     | "0 3"
  shared_ending | "|:, 1. 2. :|, 3., 3." | "0 1 0 1 0 2 3" | "0 2 3"
  three_endings | "|:, 1. :|, 2. :|, 3." | "0 1 0 2 0 3"   | "0 3"
  spare_number  | "|:, 1. 3. :|, 2."     | "0 1 0 2"       | "0 2"
}

data Passage { written: Text, in_full: Text, last_time: Text }

// Each strain is followed by a bar that has one of the signs.
fn passages(strains: [Strain], signs: [Str]) -> List<Passage> {
  var found = List<Passage>(), first = 1
  for at, strain in strains {
    last = first + bars_of(strain.written).size
    found.push(Passage {
      written: "{strain.written}, {signs[at]}",
      in_full: "{numbered(strain.in_full, first)} {last}",
      last_time: "{numbered(strain.last_time, first)} {last}",
    })

    first = last + 1
  }

  found
}

fn numbered(offsets: Str, first: Int) -> Text {
  offsets.words()
    .list()
    .map(offset => "{first + (offset.to_int() else panic("it's a number"))}")
    .join(" ")
}

test "every usual form, made of any strains, is played as a musician would" {
  strains = [
    Strain.all[each(0..Strain.all.size)],
    Strain.all[each(0..Strain.all.size)],
    Strain.all[each(0..Strain.all.size)],
    Strain.all[each(0..Strain.all.size)],
  ]
  for target in ["DC", "DS"] {
    for goal in ["-", "al-fine", "al-coda"] {
      for repeats in ["-", "with-repeats"] {
        parts = passages(strains, ["-", "fine to-coda", "{target} {goal} {repeats}", "-"])
        written = "{parts[0].written}, segno {parts[1].written}, {parts[2].written}, coda {parts[3].written}"
        var expected = parts[..3].map(passage => passage.in_full)
        for passage in parts[if target == "DC" { 0 } else { 1 }..if goal == "-" { 3 } else { 2 }] {
          expected.push(if repeats == "-" { passage.last_time } else { passage.in_full })
        }

        if goal != "al-fine" { expected.push(parts[3].in_full) }
        expect order(written) == expected.join(" ")
      }
    }
  }
}

test "however endings are numbered, a jump leaves by the highest that leads on, and finds its Fine" {
  // Each of the numbers 1 to 4 goes on one of three brackets, or on none.
  owners = [each(0..4), each(0..4), each(0..4), each(0..4)]
  for closers in 0..8 {
    var bars = bars_of("|:"), way_on: Size? = none, highest = 0
    for bracket in 0..3 {
      var bar = Bar { closes_repeat: if (closers >> bracket) % 2 == 1 { 2 } else { none } }
      for at, owner in owners {
        if owner == bracket { bar.ending.push(at + 1) }
      }

      number = bar.ending.max() else continue
      if bar.closes_repeat is none and number > highest { (way_on, highest) = (bars.size, number) }
      bars.push(bar)
    }

    ending = way_on.map(at => " {at + 1}") else ""
    last = bars.size + 1
    expect order_of(bars + bars_of("DC")).ends_with("{last} 1{ending} {last}")
    for (fine, tail) in [(0, ""), (way_on else 0, ending)] {
      var with_fine = bars + bars_of("DC al-fine")
      with_fine[fine].has_fine = true
      expect order_of(with_fine).ends_with("{last} 1{tail}")
    }
  }
}

// A plain model of a piece whose signs all stand between its strains. Each jump pencils its choice
// over every strain up to its own, and a strain is played as its pencil mark says.
fn modeled_order(parts: [Passage], signs: [Bar]) -> Text {
  var is_in_full = List.filled(parts.size, true), played = List<Text>()
  var at = 0, sought = Set<Goal>(), used = Set<Int>()
  while at < parts.size and played.size < 100 {
    played.push(if is_in_full[at] { parts[at].in_full } else { parts[at].last_time })
    if signs[at].has_fine and sought.has(:fine) { break }
    if signs[at].has_to_coda and sought.has(:coda) {
      _ = sought.swap_remove(:coda)
      at += 1 + (signs[at + 1..].find_where(it => it.has_coda) else panic("the last has a coda"))
    } else if signs[at].jump is some(jump) and not used.has(at) {
      if jump.goal == :once { used.add(at) } else { sought.add(jump.goal) }
      for earlier in 0..=at { is_in_full[earlier] = jump.takes_repeats }
      segno = signs[..at + 1].find_last_where(it => it.has_segno) else panic("the first has one")
      at = if jump.target == :start { 0 } else { segno }
    } else {
      at += 1
    }
  }

  numbers = played.join(" ").words().list()
  numbers[..min(numbers.size, 100)].join(" ")
}

test "however many jumps there are, each strain is played as the latest from there on chose" {
  var rng = random.new(u64(each(0..20)))
  for _ in 0..50 {
    size = 2 + rng.below(5)
    var strains = List<Strain>(), starts = List<Text>(), ends = List<Text>()
    for at in 0..size {
      strains.push(Strain.all[rng.below(Strain.all.size)])
      segno = if at == 0 { "segno" } else { one_of(edit rng, ["-", "segno"]) }
      coda = if at == size - 1 { "coda" } else { one_of(edit rng, ["-", "coda"]) }
      leap = if at == size - 1 { "-" } else { one_of(edit rng, ["-", "to-coda"]) }
      fine = one_of(edit rng, ["-", "-", "fine"])
      jump = one_of(edit rng, ["-", "-", "DC", "DS", "DC al-fine", "DS al-coda", "DC al-coda"])
      starts.push("{segno} {coda}")
      ends.push("{leap} {fine} {jump} {one_of(edit rng, ["-", "with-repeats"])}")
    }

    parts = passages(strains, ends.map(it => it[..]))
    written = List.filled_by(size, at => "{starts[at]} {parts[at].written}").join(", ")
    signs = bars_of(List.filled_by(size, at => "{starts[at]} {ends[at]}").join(", "))
    expect (written, order(written)) == (written, modeled_order(parts, signs))
  }
}

// A strain up to its last ending, with that ending's number.
const lead_ins: List<(Text, Int)> = [
  ("|:, 1. :|", 2),
  ("|:, 1. 2. :|", 3),
  ("|:, 1. :|, 2. :|", 3),
  ("|:, :|", 3),
  ("|:, 1. 3. :|", 2),
  ("|:, 1. 3. :|, 2. DC", 4),
  ("|:, 1. :|, 2. DC", 3),
  ("|:, 1. :|, 2. |:, 1. 2. :|", 3),
]

test "any strain may open on any bar of a last ending, however far the bracket reaches" {
  (lead_in, number) = lead_ins[each(0..lead_ins.size)]
  strain = Strain.all[each(1..Strain.all.size)]
  closed = lead_in + ", {number}.".repeat(each(0..3))
  opening = bars_of(closed).size
  var bars = bars_of("{closed}, {strain.written}, -")
  for at in opening..each(opening + 1..=bars.size) {
    if bars[at].is_ending() { break }
    bars[at].ending = [number]
  }

  // The band gets to the opening bar just as they would if no repeat began there.
  way_there = order("{closed}, {number}.")
  way_on = numbered(strain.in_full[2..], opening + 1)
  expect order_of(bars) == "{way_there} {way_on} {bars.size}"
}

test "whatever the other signs, a last ending's bracket has no say in the repeat under it" (
  seed: u64,
) {
  plain = bars_of("segno |:, 1. :|, |: {tangle(seed)}")
  var bars = copy plain
  for at in 2..bars.size - 1 {
    // The bracket mustn't run into an ending of the new repeat's.
    if bars[at].is_ending() or bars[at + 1].ending == [2] { break }
    bars[at].ending = [2]
    expect order_of(bars) == order_of(plain)
  }
}

const repeats_and_jumps: List<List<Text>> = [
  ["-", "-", "|:", "|:", ":|", ":|x3", "1. :|", "1. :|", "2. :|", "1. 3. :|", "2.", "3.", "4. :|"],
  ["-", "-", "segno", "segno", "coda", "to-coda", "fine"],
  ["-", "-", "-", "-", "DC", "DS", "DS", "DS al-coda", "DC al-fine"],
  ["-", "-", "with-repeats"],
]

test "wherever the signs fall, what a jump has left out isn't repeated unless a later one asks" {
  var rng = random.new(u64(each(0..20)))
  for _ in 0..250 {
    size = 2 + rng.below(8)
    written =
      between_segno_and_coda(List.filled_by(size, _ => draw_bar(edit rng, repeats_and_jumps)))
    expect repeated_unasked(bars_of(written)).map(at => "bar {at + 1} of {written}") is none
  }
}

// Finds a bar that's played twice with no jump between, though it's under no ending and its repeat
// is written before a jump that left the repeats out. A later jump may have asked for them. A leap
// to a coda in an ending counts as a jump here, since the ending's closing sign is obeyed once.
fn repeated_unasked(bars: [Bar]) -> Size? {
  var is_left_out = List.filled(bars.size, false), since_jump = Set<Size>()
  var place = try first_place(bars)
  for _ in 0..100 {
    if since_jump.has(place.bar) and is_left_out[place.bar] and not bars[place.bar].is_ending() {
      return place.bar
    }

    since_jump.add(place.bar)
    next = try next_place(bars, place)
    if next.arrival == :coda and bars[next.bar].is_ending() { since_jump = Set<Size>() }
    if next.arrival == :jump and bars[place.bar].jump is some(jump) {
      since_jump = Set<Size>()
      for at in 0..bars.size {
        section = section_at(bars, at)
        if jump.takes_repeats and section.first <= place.bar { is_left_out[at] = false }
        if not jump.takes_repeats and section.last <= place.bar { is_left_out[at] = true }
      }
    }

    place = next
  }

  none
}
