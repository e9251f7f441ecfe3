// The page's sound, which is behind a port so that tests can listen to it.
import browser
import ../rules/clicks { Tone, sample_rate }
import ../rules/tempo { second }

pub port Speaker {
  // A browser allows sound only after a press, so this has to be called from one.
  wake() within 1s -> ready | unavailable

  // `time` is on the clock of `Clock.monotonic_micros`.
  click(time: Int, tone: Tone)

  // Drops the clicks that haven't sounded yet.
  hush()
  set_volume(percent: Int)
}

// The audio clock moves in small jumps, so following it closely would make the beat uneven. Its
// offset from the page's clock is only corrected once it's off by this many seconds.
const allowed_drift = 0.04

var audio: AudioContext? = none
var output: GainNode? = none
var clock_offset = 0.0
var gain = 1.0

pub data WebAudio {}

pub WebAudio is Speaker {
  fn wake(self) -> Speaker.wake {
    context = open_audio() else return :unavailable
    await context.resume() catch _ { return :unavailable }
    :ready
  }

  fn click(self, time: Int, tone: Tone) { schedule(time, tone) }
  fn hush(self) { close_output() }
  fn set_volume(self, percent: Int) { set_gain(percent) }
}

fn open_audio() -> AudioContext? {
  if @audio is none and window.supports("AudioContext") { @audio = AudioContext() }
  @audio
}

fn schedule(time: Int, tone: Tone) {
  context = @audio else return
  if context.state != :running { return }
  start = audio_time(context, time)
  if start < context.current_time - allowed_drift { return }

  source = AudioBufferSourceNode(context, buffer: buffer_of(context, tone))
  source.connect(open_output(context))
  source.start(max(start, 0.0))
}

// Squaring makes the slider sound even from one end to the other.
fn set_gain(percent: Int) {
  @gain = F64(percent * percent) / 10_000.0
  if @output is some(open) { open.gain.value = @gain }
}

// When to start a sound so that it's heard at `time`, even through a slow wireless speaker.
fn audio_time(context: AudioContext, time: Int) -> F64 {
  latency = if context.supports("outputLatency") { context.output_latency } else { 0.0 }
  offset = context.current_time - latency - seconds(Clock.monotonic_micros())
  if (offset - @clock_offset).abs() > allowed_drift { @clock_offset = offset }
  seconds(time) + @clock_offset
}

fn open_output(context: AudioContext) -> GainNode {
  if @output is some(open) { return open }
  opened = GainNode(context, gain: @gain)
  opened.connect(context.destination)
  @output = opened
  opened
}

fn close_output() {
  if @output.take() is some(open) { open.disconnect() }
}

fn buffer_of(context: AudioContext, tone: Tone) -> AudioBuffer {
  samples = tone.samples().map(sample => F32(sample))
  buffer = context.create_buffer(1, samples.size, sample_rate)
  buffer.copy_to_channel(Float32Array(samples), 0)
  buffer
}

fn seconds(time: Int) -> F64 { F64(time) / F64(second) }
