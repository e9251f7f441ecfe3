// What a click sounds like.
import math { tau }
import ./conductor { Beat }

pub const sample_rate = 22_050

const click_samples = sample_rate / 20
const decay_per_second = 110.0

// A count-in is pitched apart from the music, so that the band can hear when to come in.
pub table Tone   | pitch: F64 | loudness: F64 {
  downbeat       | 1568.0     | 0.95
  beat           | 1046.5     | 0.65
  count_downbeat | 2637.0     | 0.8
  count_beat     | 2093.0     | 0.55
}

pub fn tone_of(beat: Beat) -> Tone {
  if beat.phase is :added(_) { return :count_beat }
  match (beat.is_count_in(), beat.index) {
    (true, 0) => :count_downbeat
    (true, _) => :count_beat
    (false, 0) => :downbeat
    (false, _) => :beat
  }
}

// A sine wave that dies away quickly, much like a wood block.
pub fn Tone.samples(self) -> List<F64> {
  List.filled_by(click_samples, at => {
    seconds = F64(at) / F64(sample_rate)
    @loudness * (tau * @pitch * seconds).sin() * (-decay_per_second * seconds).exp()
  })
}
