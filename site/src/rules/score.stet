// A piece as it's written. Bars and beats are counted from 0 in the code. names.stet says what the
// page calls each bar.
import json { Json }
import ./meter { Length, Meter, common_time }
import ./names { find_shared_number }
import ./pulse { carries_on, meter_at }
import ./score_v1 { ScoreV1 }
import ./tempo { Tempo }

// These limits keep the page quick, whatever a file holds.
pub const max_bars = 500
pub const max_times = 16
pub const max_ending = 6
pub const max_added = 8

// The bars after a typed number may count on past this.
pub const max_typed_number = 999

pub type Title = Text where it.char_count() <= 60, "A title has at most 60 characters."
pub type Mark = Text where it.char_count() <= 12, "A mark has at most 12 characters."
pub type Times = Int where 2 <= it <= max_times, "A repeat is played from 2 to 16 times."
pub type EndingNumber = Int where 1 <= it <= max_ending
pub type TypedNumber = Int where 1 <= it <= max_typed_number

// Where a jump goes back to.
pub type Target = start | segno | mark(Mark)

// A jump is taken just once, or else every time it's reached, in search of a Fine or a To Coda.
pub type Goal = once | fine | coda
pub data Jump { target: Target, goal: Goal = :once, takes_repeats: Bool = false }

// A goal is typed as a tempo is. The range is wider because an upgraded piece may head for a tempo
// in another note, such as 400 halves, which are 1,600 eighths.
pub type GlideGoal = Int where 5 <= it <= 1600

// A glide is a rit. or an accel. Its first bar has its goal, in the notes that the bar's marking
// counts, and each of its later bars continues it.
pub type GlideSign = starts(goal: GlideGoal) | continues

// A pickup holds only the end of its meter, and a cut bar only the start.
pub type Short = pickup(Length) | cut(Length)

pub type AddedBeats = Int where 1 <= it <= max_added
pub data Fermata { beat: Size, adds: AddedBeats }

// A meter or a tempo holds until the next one. A segno or a coda stands at the start of its bar,
// and a Fine, a To Coda or a jump at the end.
pub data Bar {
  number: TypedNumber? = none,
  mark: Mark = "",
  meter: Meter? = none,
  tempo: Tempo? = none,
  glide: GlideSign? = none,
  short: Short? = none,
  fermata: Fermata? = none,
  opens_repeat: Bool = false,
  closes_repeat: Times? = none,
  ending: List<EndingNumber> = [],
  has_segno: Bool = false,
  has_coda: Bool = false,
  has_fine: Bool = false,
  has_to_coda: Bool = false,
  jump: Jump? = none,
}

pub data Score { title: Title, bars: List<Bar> }
  where 1 <= bars.size <= max_bars
    and has_whole_glides(bars)
    and find_misfit(bars) is none
    and find_shared_number(bars) is none

pub Score is Json {
  is_saved = true
  version = 2
  fn upgrade(take old: ScoreV1) -> Score { old.upgraded() }
}

pub fn Score.shown_title(self) -> Text {
  if @title.is_blank() { "Untitled" } else { @title }
}

// Some neighboring bars, written or played. Both ends are included.
pub data Span { first: Size, last: Size } where first <= last

pub fn Span.between(one: Size, other: Size) -> Span {
  Span { first: min(one, other), last: max(one, other) }
}

pub fn Span.has(self, bar: Int) -> Bool { @first <= bar <= @last }
pub fn Span.count(self) -> Int { @last - @first + 1 }

pub fn Bar.is_ending(self) -> Bool { not @ending.is_empty() }

pub fn Bar.is_pickup(self) -> Bool { @short is some(:pickup(_)) }

pub fn Short.length(self) -> Length {
  match self {
    :pickup(length) | :cut(length) => length
  }
}

// The part of its meter that a bar holds, in sixteenth notes from the meter's start.
pub data Extent { start: Int, end: Int }

pub fn Extent.has(self, sixteenth: Int) -> Bool { @start <= sixteenth < @end }
pub fn Extent.length(self) -> Int { @end - @start }

// `whole` is the length of the bar's meter.
pub fn Bar.extent(self, whole: Int) -> Extent {
  claim if @short is none { result.start == 0 and result.end == whole }
  claim if @short is some(short) and short.length() < whole {
    result.length() == short.length()
      and (if @is_pickup() { result.end == whole } else { result.start == 0 })
  }

  match @short {
    some(:pickup(length)) if length < whole => Extent { start: whole - length, end: whole }
    some(:cut(length)) if length < whole => Extent { start: 0, end: length }
    else => Extent { start: 0, end: whole }
  }
}

pub fn Bar.has_start_of(self, meter: Meter, beat: Size) -> Bool {
  beat < meter.beats.size and @extent(meter.sixteenths()).has(meter.sixteenths_before(beat))
}

// A short bar is shorter than its meter, and a fermata is on a beat that starts in its bar.
pub fn Bar.fits(self, meter: Meter) -> Bool {
  if @short is some(short) and short.length() >= meter.sixteenths() { return false }
  if @fermata is some(fermata) { @has_start_of(meter, fermata.beat) } else { true }
}

// The first bar that doesn't fit its meter.
pub fn find_misfit(bars: [Bar]) -> Size? {
  claim if result is some(at) { at < bars.size and not bars[at].fits(meter_at(bars, at)) }
  claim every at in 0..(result else bars.size) { bars[at].fits(meter_at(bars, at)) }

  var meter = common_time
  for at, bar in bars {
    invariant meter == (if at == 0 { common_time } else { meter_at(bars, at - 1) })

    proof carries_on(bars, at)
    if bar.meter is some(written) { meter = copy written }
    if not bar.fits(meter) { return at }
  }

  none
}

// A glide runs across the barline before this bar.
pub fn continues_glide(bars: [Bar], at: Size) -> Bool {
  at < bars.size and bars[at].glide == :continues
}

// Every glide has a first bar and no gap, and no tempo is written within one after its first bar.
pub fn has_whole_glides(bars: [Bar]) -> Bool {
  claim result == every at, bar in bars {
    if bar.glide == :continues {
      at > 0 and bars[at - 1].glide is not none and bar.tempo is none
    }
  }

  for at, bar in bars {
    if bar.glide != :continues { continue }
    if at == 0 or bars[at - 1].glide is none or bar.tempo is not none { return false }
  }

  true
}

// The bar that a jump lands on. If several would do, it's the nearest.
pub fn find_target(bars: [Bar], from: Size, target: Target) -> Size? {
  require from < bars.size
  claim if result is some(landing) { landing <= from }
  claim if result is some(landing) { is_target(bars, landing, target) }
  claim every at in 0..=from {
    if is_target(bars, at, target) { result is some(landing) and at <= landing }
  }

  match target {
    :start => 0
    :segno => bars[..from + 1].find_last_where(bar => bar.has_segno)
    :mark(name) => bars[..from + 1].find_last_where(bar => bar.mark == name)
  }
}

spec fn is_target(bars: [Bar], at: Size, target: Target) -> Bool {
  bar = bars.get(at) else return false
  target == :start and at == 0
    or target == :segno and bar.has_segno
    or target is :mark(name) and bar.mark == name
}

// The bar that a To Coda leads to.
pub fn find_coda(bars: [Bar], from: Size) -> Size? {
  claim if result is some(coda) { from < coda < bars.size and bars[coda].has_coda }
  claim every at in from + 1..(result else bars.size) { not bars[at].has_coda }

  for at in from + 1..bars.size {
    if bars[at].has_coda { return at }
  }

  none
}

pub fn Target.text(self) -> Text {
  match self {
    :start => "D.C."
    :segno => "D.S."
    :mark(name) => "Back to {name}"
  }
}

pub fn Jump.text(self) -> Text {
  direction = @target.text()
  match @goal {
    :once => direction
    :fine => "{direction} al Fine"
    :coda => "{direction} al Coda"
  }
}
