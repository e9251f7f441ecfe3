// The pieces that the page comes with.
import ./meter { Meter, common_time }
import ./score { Bar, Fermata, Jump, Score }
import ./tempo { Tempo }

const seven_eight = Meter { beats: [2, 2, 3], note: 8 }
const six_eight = Meter { beats: [3, 3], note: 8 }
const three_four = Meter { beats: [1, 1, 1], note: 4 }

// This has one of nearly every sign, so that the first screen shows what the page can do.
pub const night_ferry = Score {
  title: "Night Ferry",
  bars: [
    Bar { mark: "Intro", meter: common_time, tempo: Tempo { bpm: 120 } },
    Bar {},
    Bar { mark: "A", has_segno: true, opens_repeat: true },
    Bar {},
    Bar {},
    Bar {},
    Bar { ending: [1] },
    Bar { ending: [1], closes_repeat: 2 },
    Bar { ending: [2] },
    Bar { ending: [2], has_to_coda: true },
    Bar { mark: "B", meter: seven_eight, opens_repeat: true },
    Bar {},
    Bar {},
    Bar { meter: three_four, closes_repeat: 2 },
    Bar { mark: "C", meter: six_eight, tempo: Tempo { bpm: 60, unit: :dotted_quarter } },
    Bar {},
    Bar {},
    Bar { jump: Jump { target: :segno, goal: :coda } },
    Bar {
      mark: "D",
      has_coda: true,
      meter: common_time,
      tempo: Tempo { bpm: 120 },
      opens_repeat: true,
    },
    Bar { closes_repeat: 3 },
    Bar {},
    Bar {},
    Bar { glide: :starts(80) },
    Bar { tempo: Tempo { bpm: 80 } },
  ],
}

pub const minuet = Score {
  title: "Minuet and Trio",
  bars: strain(Bar { mark: "Minuet", meter: three_four, tempo: Tempo { bpm: 132 } }, Bar {})
    + strain(Bar { mark: "A" }, Bar { has_fine: true })
    + strain(
      Bar { mark: "Trio", tempo: Tempo { bpm: 112 } },
      Bar { fermata: Fermata { beat: 0, adds: 2 }, jump: Jump { target: :start, goal: :fine } },
    ),
}

// A pickup and eight bars, between repeat signs. The last is cut to leave room for the next pickup.
fn strain(first: Bar, last: Bar) -> List<Bar> {
  var bars = List.filled(9, Bar {})
  bars[0] = Bar { ..first, short: :pickup(4), opens_repeat: true }
  bars[8] = Bar { ..last, short: :cut(8), closes_repeat: 2 }
  bars
}

pub const blank = Score { title: "", bars: List.filled(16, Bar {}) }
