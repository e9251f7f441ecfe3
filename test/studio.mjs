// This runs in the page. It has the page's Web Audio render into a buffer, and moves the page's clock
// by hand, so that what's heard is the same however busy the machine is.
export function installStudio() {
  const sampleRate = 22_050;
  const tapeSeconds = 20;
  const blockSamples = 512;
  const tickMs = 10;

  // The page's clock has been running for a while, and the audio clock starts at the first press.
  let now = 60_000, audioMs = 0, renderedBlocks = 0;
  let context, rendering, lastTimer = 0;
  const timers = new Map();

  performance.now = () => now;
  window.clearTimeout = (id) => timers.delete(id);
  window.setTimeout = (callback, delay = 0, ...args) => {
    timers.set(++lastTimer, { due: now + delay, run: () => callback(...args) });
    return lastTimer;
  };

  window.AudioContext = class extends OfflineAudioContext {
    state = "suspended";
    outputLatency = studio.latencyMs / 1000;

    constructor() {
      super(1, tapeSeconds * sampleRate, sampleRate);
      context = this;
    }

    async resume() {
      this.state = "running";
    }

    render() {
      if (rendering) super.resume();
      else rendering = this.startRendering();
    }
  };

  // As on a real device, the audio clock moves a block at a time.
  async function advanceAudio() {
    audioMs += tickMs;
    const blocks = Math.floor((audioMs * sampleRate) / 1000 / blockSamples);
    if (blocks === renderedBlocks) return;
    renderedBlocks = blocks;
    const reached = context.suspend((blocks * blockSamples - 1) / sampleRate);
    context.render();
    await reached;
  }

  async function runTimers() {
    for (const [id, timer] of [...timers]) {
      if (timer.due <= now && timers.delete(id)) timer.run();
    }
    await scheduler.postTask(() => {});
  }

  // A click is a sound that follows a silence. Its pitch comes from how often it crosses zero.
  function clicksIn(samples) {
    const clicks = [];
    let lastSound = -Infinity;
    samples.forEach((sample, at) => {
      if (sample === 0) return;
      if (at - lastSound > 100) {
        const sound = samples.slice(at, at + sampleRate / 25);
        const crossings = sound.filter((value, i) => value > 0 && sound[i + 1] <= 0).length;
        clicks.push({ ms: (at * 1000) / sampleRate, hertz: crossings * 25, peak: Math.max(...sound) });
      }
      lastSound = at;
    });
    return clicks;
  }

  window.studio = {
    latencyMs: 0,

    async wait(ms, { isPageBusy = false, isAudioStalled = false } = {}) {
      for (let passed = 0; passed < ms; passed += tickMs) {
        now += tickMs;
        if (!isAudioStalled) await advanceAudio();
        if (!isPageBusy) await runTimers();
      }
    },

    async finish() {
      context.render();
      return clicksIn((await rendering).getChannelData(0)).filter((click) => click.ms < audioMs);
    },
  };
}
