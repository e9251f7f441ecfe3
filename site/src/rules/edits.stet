// The changes to a score that have to take other bars into account, even if they change only one.
// Most of them can be refused.
import ./meter { Meter }
import ./names { find_shared_number, has_no_typed_number, shares_number }
import ./pulse {
  carries_on, glide_span, has_same_marking, has_same_shape, keeps_its_tempo, meter_at, moves_along,
  pulse_at, tempo_at,
}
import ./score {
  Bar, EndingNumber, GlideGoal, Mark, Score, Span, Target, continues_glide, find_misfit,
  find_target, has_whole_glides, max_bars,
}
import ./tempo { Tempo }

part proofs/edits

// A bar has the meter, tempo, length and fermata that it had, and is under a glide just if it was.
spec fn keeps_its_pulse(bars: [Bar], at: Int, was: [Bar], from: Int) -> Bool {
  has_same_marking(bars, at, was, from)
    and has_same_shape(bars[at], was[from])
    and (was[from].glide is none) == (bars[at].glide is none)
}

// Each of a bar's beats is as long as it was, since a pulse is all that they depend on.
spec fn keeps_its_beats(bars: [Bar], at: Int, was: [Bar], from: Int) -> Bool {
  0 <= at < bars.size and 0 <= from < was.size and pulse_at(bars, at) == pulse_at(was, from)
}

// This bar's glide starts before the bar `end`, and reaches the bar `first`.
spec fn glide_meets(bars: [Bar], at: Size, first: Size, end: Size) -> Bool {
  at < bars.size
    and glide_span(bars, at) is some(glide)
    and glide.first < end
    and first <= glide.last
}

pub fn has_room(score: Score, more: Int) -> Bool { score.bars.size + more <= max_bars }

// The edit would have given two bars this number.
pub data SharedNumber { number: Int }

// An edit that may renumber some bars ends with this.
fn replace_bars(edit score: Score, take bars: List<Bar>) {
  if find_shared_number(bars) is some(number) { fail SharedNumber { number } }
  score.bars = bars
}

// New bars carry on from the bar before them. At the very start, they match the bar after them.
// Between two bars of a glide, they join it.
pub fn insert_bars(edit score: Score, at: Size, count: Size) {
  require count >= 1 and at <= score.bars.size and has_room(score, count)
  claim never panics
  claim if has_no_typed_number(old score.bars) { succeeds }
  claim if fails {
    identical(score, old score)
  } else {
    score.bars.size == old score.bars.size + count
  }

  claim every i in 0..at { keeps_its_pulse(score.bars, i, old score.bars, i) }
  claim every i in at..at + count {
    fails
      or has_same_marking(score.bars, i, old score.bars, max(at - 1, 0))
        and score.bars[i].short is none
        and score.bars[i].fermata is none
        and score.bars[i].number is none
  }

  claim every i in at + count..score.bars.size {
    fails or keeps_its_pulse(score.bars, i, old score.bars, i - count)
  }

  claim every i in at..at + count {
    fails or (score.bars[i].glide is not none) == continues_glide(old score.bars, at)
  }

  claim every i, bar in old score.bars {
    fails or score.bars[if i < at { i } else { i + count }].number == bar.number
  }

  // Only a glide that gains bars is spread afresh.
  claim every i in 0..old score.bars.size {
    fails
      or glide_meets(old score.bars, i, at, at)
      or keeps_its_beats(score.bars, if i < at { i } else { i + count }, old score.bars, i)
  }

  was = copy score.bars
  is_inside_ending = 0 < at < was.size and was[at - 1].is_ending() and was[at].is_ending()
  blank = Bar {
    number: none,
    ending: if is_inside_ending { was[at].ending } else { [] },
    glide: if continues_glide(was, at) { :continues } else { none },
    short: none,
    fermata: none,
  }

  var bars = was[..at].list() + List.filled(count, blank) + was[at..].list()
  if at == 0 {
    bars[0].meter = bars[count].meter.take()
    bars[0].tempo = bars[count].tempo.take()
  }

  proof after_inserting(bars, was, at, count)
  proof others_keep_their_beats(bars, was, at, at, count)
  replace_bars(edit score, bars)
}

// The bars that are left keep their meters and tempos, and a glide that loses bars keeps its goal.
pub fn delete_bars(edit score: Score, span: Span) {
  require span.last < score.bars.size and span.count() < score.bars.size
  claim never panics
  claim if has_no_typed_number(old score.bars) { succeeds }
  claim if fails {
    identical(score, old score)
  } else {
    score.bars.size == old score.bars.size - span.count()
  }

  claim every i in 0..span.first { keeps_its_pulse(score.bars, i, old score.bars, i) }
  claim every i in span.first..score.bars.size {
    fails or keeps_its_pulse(score.bars, i, old score.bars, i + span.count())
  }

  claim every i, bar in score.bars {
    fails
      or bar.number == (old score.bars)[if i < span.first { i } else { i + span.count() }].number
  }

  // Only a glide that loses bars is spread afresh.
  claim every i in 0..old score.bars.size {
    fails
      or span.has(i)
      or glide_meets(old score.bars, i, span.first, span.last + 1)
      or keeps_its_beats(
        score.bars,
        if i < span.first { i } else { i - span.count() },
        old score.bars,
        i,
      )
  }

  var bars = score.bars
  bars.remove_range(span.first, span.last + 1)
  if span.first < bars.size {
    if glide_span(score.bars, span.last + 1) is some(glide) and glide.first >= span.first {
      bars[span.first].glide = score.bars[glide.first].glide
    }

    // Within a glide there's no tempo to restate, so it stays whole.
    proof if bars[span.first].glide == :continues {
      keeps_its_tempo(score.bars, span.first - 1, span.last + 1)
      start_alike(bars, score.bars, span.first)
      carries_on(bars, span.first)
    }

    restate_pulse(edit bars, span.first, score.bars, span.last + 1)
  }

  proof after_deleting(bars, score.bars, span)
  proof others_keep_their_beats(bars, score.bars, span.first, span.last + 1, -span.count())
  replace_bars(edit score, bars)
}

// The copy has the same meters, tempos, glides, lengths, fermatas and repeats, but no marks,
// typed numbers or jumps, which name one place.
pub fn duplicate_bars(edit score: Score, span: Span) {
  require span.last < score.bars.size and has_room(score, span.count())
  claim never panics
  claim (fails :splits(_))
    == (continues_glide(old score.bars, span.first)
      or continues_glide(old score.bars, span.last + 1))
  claim if has_no_typed_number(old score.bars) { succeeds or fails :splits(_) }
  claim if fails {
    identical(score, old score)
  } else {
    score.bars.size == old score.bars.size + span.count()
  }

  claim every i in 0..=span.last { keeps_its_beats(score.bars, i, old score.bars, i) }

  // That goes for the copy too, and for the bars after it.
  claim every i in span.first..old score.bars.size {
    fails or keeps_its_beats(score.bars, i + span.count(), old score.bars, i)
  }

  claim every i, bar in old score.bars {
    fails or score.bars[if i <= span.last { i } else { i + span.count() }].number == bar.number
  }

  claim every i in span.first..=span.last { fails or score.bars[i + span.count()].number is none }

  end = span.last + 1
  for edge in [span.first, end] {
    if continues_glide(score.bars, edge) { fail GlideClash.splits(glide_over(score.bars, edge)) }
  }

  copies = score.bars[span.first..end].map(without_landmarks)
  var bars = score.bars[..end].list() + copies + score.bars[end..].list()
  restate_pulse(edit bars, end, score.bars, span.first)
  proof after_duplicating(bars, score.bars, span.first, end)
  proof others_keep_their_beats(bars, score.bars, end, span.first, span.count())
  prove has_whole_glides(bars)
  prove every i, bar in bars { bar.fits(meter_at(bars, i)) }
  replace_bars(edit score, bars)
}

fn without_landmarks(bar: Bar) -> Bar {
  Bar {
    ..bar,
    number: none,
    mark: "",
    has_segno: false,
    has_coda: false,
    has_fine: false,
    has_to_coda: false,
    jump: none,
  }
}

// Writes on a bar whatever it needs to have the meter and tempo that `original[from]` has.
fn restate_pulse(edit bars: List<Bar>, at: Size, original: [Bar], from: Size) {
  require at < bars.size and from < original.size
  claim has_same_marking(bars, at, original, from)
  claim bars.size == old bars.size and every i, bar in bars { i == at or bar == (old bars)[i] }
  claim bars[at].glide == (old bars)[at].glide and has_same_shape(bars[at], (old bars)[at])
  claim bars[at].number == (old bars)[at].number
  claim bars[at].tempo is not none or (old bars)[at].tempo is none
  claim if tempo_at(old bars, at) == tempo_at(original, from) {
    bars[at].tempo == (old bars)[at].tempo
  }

  spec before = bars
  (meter, tempo) = (meter_at(original, from), tempo_at(original, from))
  (has_meter, has_tempo) = (meter_at(bars, at) == meter, tempo_at(bars, at) == tempo)
  if not has_meter { bars[at].meter = meter }
  if not has_tempo { bars[at].tempo = tempo }
  proof start_alike(bars, before, at)
  proof carries_on(before, at)
  proof carries_on(bars, at)
}

// Why an edit wasn't made. Each case has the bars of the glide that's in the way.
pub type GlideClash = overlaps(Span) | splits(Span) | holds_tempo(glide: Span, bar: Size)

fn glide_over(bars: [Bar], at: Size) -> Span {
  glide_span(bars, at) else panic("this bar is under a glide")
}

pub fn set_tempo(edit score: Score, at: Size, tempo: Tempo?) {
  require at < score.bars.size
  claim fails == (tempo is not none and continues_glide(old score.bars, at))
  claim if fails { identical(score, old score) } else { score.bars[at].tempo == tempo }

  if tempo is not none and continues_glide(score.bars, at) {
    fail GlideClash.holds_tempo(glide: glide_over(score.bars, at), bar: at)
  }

  score.bars[at].tempo = tempo
}

// The bar at this position would have been like this, which doesn't fit the meter.
pub data Misfit { at: Size, bar: Bar, meter: Meter }

// Gives a bar a new meter, length, fermata or number. A meter holds on and a number counts on, so
// they have to suit later bars too.
pub fn set_bar(edit score: Score, at: Size, bar: Bar) {
  require at < score.bars.size
  require bar.tempo == score.bars[at].tempo and bar.glide == score.bars[at].glide

  // It's refused just if some bar wouldn't fit or two would share a number, and says truly which.
  spec wanted = with_bar(old score.bars, at, bar)
  claim succeeds
    == ((every i, it in wanted { it.fits(meter_at(wanted, i)) })
      and every number: Int { not shares_number(wanted, number) })
  claim if fails SharedNumber { number } { shares_number(wanted, number) }
  claim if fails { identical(score, old score) } else { score.bars == wanted }
  claim if fails Misfit { at: named, .. } {
    named < wanted.size and not wanted[named].fits(meter_at(wanted, named))
  }

  bars = with_bar(score.bars, at, bar)
  if find_misfit(bars) is some(misfit) {
    fail Misfit { at: misfit, bar: bars[misfit], meter: meter_at(bars, misfit) }
  }

  replace_bars(edit score, bars)
}

fn with_bar(bars: [Bar], at: Size, bar: Bar) -> List<Bar> {
  require at < bars.size
  claim result.size == bars.size and every i, it in result {
    it == (if i == at { bar } else { bars[i] })
  }

  var changed = bars.list()
  changed[at] = bar
  changed
}

pub fn add_glide(edit score: Score, span: Span, goal: GlideGoal) {
  require span.last < score.bars.size
  claim fails == any i in span.first..=span.last {
    (old score.bars)[i].glide is not none
      or i > span.first and (old score.bars)[i].tempo is not none
  }

  claim if fails {
    identical(score, old score)
  } else {
    glide_span(score.bars, span.first) == span and score.bars[span.first].glide == :starts(goal)
  }

  claim score.bars.size == old score.bars.size
  claim every i, bar in old score.bars { span.has(i) or score.bars[i] == bar }

  var bars = score.bars
  for at in span.first..=span.last {
    if bars[at].glide is not none { fail GlideClash.overlaps(glide_over(score.bars, at)) }
    if at > span.first and bars[at].tempo is not none {
      fail GlideClash.holds_tempo(glide: span, bar: at)
    }

    bars[at].glide = if at == span.first { :starts(goal) } else { :continues }
  }

  score.bars = bars
}

// Removes the whole of any glide that this bar is under.
pub fn remove_glide(edit score: Score, at: Size) {
  require at < score.bars.size

  span = glide_span(score.bars, at) else return
  var bars = score.bars
  for under in span.first..=span.last { bars[under].glide = none }

  score.bars = bars
}

// Where this bar's jump lands, if it has one with somewhere to go.
fn landing_of(bars: [Bar], from: Size) -> Size? {
  jump = try bars.get(from)?.jump
  find_target(bars, from, jump.target)
}

fn goes_to_mark(bars: [Bar], from: Size, at: Size) -> Bool {
  bars.get(from)?.jump?.target is some(:mark(_)) and landing_of(bars, from) == at
}

// With two marks of this name, the jump in this bar would go to the wrong one.
pub data MovesJump { bar: Size, mark: Mark }

// Jumps to this mark follow it to its new name.
pub fn set_mark(edit score: Score, at: Size, name: Mark) {
  require at < score.bars.size
  claim if fails { identical(score, old score) } else { score.bars[at].mark == name }

  // A name that no other bar has is never refused.
  claim if fails {
    any i, bar in score.bars { i != at and bar.mark == name }
  }

  // Renaming a mark never sends the band to another bar.
  spec is_renamed = not name.is_empty() and not (old score.bars)[at].mark.is_empty()
  claim every from in 0..score.bars.size {
    if is_renamed and landing_of(old score.bars, from) is some(landing) {
      landing_of(score.bars, from) == landing
    }
  }

  var bars = score.bars
  bars[at].mark = name
  if not name.is_empty() and not score.bars[at].mark.is_empty() {
    for from in at..bars.size {
      invariant every i, bar in bars {
        bar.mark == (if i == at { name } else { score.bars[i].mark })
      }

      invariant every i, bar in bars {
        if i < from and goes_to_mark(score.bars, i, at) {
          bar.jump?.target == :mark(name)
        } else {
          bar.jump == score.bars[i].jump
        }
      }

      if goes_to_mark(score.bars, from, at) and edit bars[from].jump is some(jump) {
        jump.target = :mark(name)
      }
    }

    for from in 0..bars.size {
      if landing_of(score.bars, from) is some(landing) and landing_of(bars, from) != landing {
        fail MovesJump { bar: from, mark: name }
      }
    }
  }

  score.bars = bars
}

pub fn has_ending(bars: [Bar], span: Span, number: EndingNumber) -> Bool {
  bars[span.first..span.last + 1].all(bar => bar.ending.has(number))
}

// Puts all of the bars under this ending, or takes them out if they're all under it already.
pub fn toggle_ending(edit score: Score, span: Span, number: EndingNumber) {
  is_adding = not has_ending(score.bars, span, number)
  var bars = score.bars
  for at in span.first..=span.last {
    edit ending = bars[at].ending
    ending.retain(other => other != number)
    if is_adding { ending.push(number) }
    ending.sort()
  }

  score.bars = bars
}
