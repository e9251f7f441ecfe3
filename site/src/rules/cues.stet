// Where the rehearsal marks fall in a performance.
import fields
import ./performance { Performance }
import ./score { Span }

// One time that a mark comes up. `at` is the played bar.
pub data Cue { at: Size, mark: Text, written: Size, pass: Int, time: Int }
pub Cue is fields.Fields

pub fn cues(performance: Performance) -> List<Cue> {
  // Every time that a mark is played is listed once, in order, and nothing else is.
  claim every at, bar in performance.played {
    performance.bars[bar.written].mark.is_empty() or result.any(cue => cue.at == at)
  }

  claim every i in 1..result.size { result[i - 1].at < result[i].at }
  claim every cue in result { is_true_to(performance, cue) }

  var found = List<Cue>()
  for at, bar in performance.played {
    mark = performance.bars[bar.written].mark
    if mark.is_empty() { continue }
    found.push(Cue { at, mark, written: bar.written, pass: bar.pass, time: bar.start })
  }

  found
}

spec fn is_true_to(performance: Performance, cue: Cue) -> Bool {
  bar = performance.played.get(cue.at) else return false
  (cue.written, cue.pass, cue.time) == (bar.written, bar.pass, bar.start)
    and cue.mark == performance.bars[bar.written].mark
    and not cue.mark.is_empty()
}

// The played bars from this one up to the next mark.
pub fn passage_from(performance: Performance, first: Size) -> Span {
  later = performance.played[first + 1..]
  unmarked =
    later.find_where(bar => not performance.bars[bar.written].mark.is_empty()) else later.size
  Span { first, last: first + unmarked }
}

// The marks that have no time, because their bars are never played.
pub fn unplayed_marks(performance: Performance) -> List<Text> {
  var marks = List<Text>()
  for at, passes in performance.passes_by_bar() {
    mark = performance.bars[at].mark
    if passes.is_empty() and not mark.is_empty() { marks.push(mark) }
  }

  marks
}
