#!/usr/bin/env node
// The page tests stop at the Speaker port. These listen to the samples that Web Audio makes.
import assert from "node:assert/strict";
import { test } from "node:test";
import { withPage } from "./chromium.mjs";
import { installStudio } from "./studio.mjs";

// At full speed, the two beats of A last 500 and 750 ms.
const bars = [
  { meter: { beats: [1, 1], note: 4 }, tempo: { bpm: 60 }, closes_repeat: 8 },
  { mark: "A", meter: { beats: [2, 3], note: 8 }, tempo: { bpm: 120 } },
];
const pitches = { COUNT: 2637, count: 2093, BEAT: 1568, beat: 1046.5 };
const leadMs = 300;

// The page can't know the audio clock more closely than one of its blocks.
const blockMs = 24;

// Gives the clicks that are heard, with their times from the first press of Play.
async function listen(steps, { volume = 100, latencyMs = 0 } = {}) {
  const stored = {
    pieces: { open: 0, pieces: [{ title: "", bars }] },
    practice: { ramp: { start: 50, step: 50, goal: 100 }, volume },
  };
  return withPage({ stored, prepare: installStudio }, async (page) => {
    await page.run((ms) => (studio.latencyMs = ms), latencyMs);
    await steps(page, (...args) => page.run((...args) => studio.wait(...args), ...args));
    return page.run(() => studio.finish());
  });
}

function playFor(ms) {
  return async (page, wait) => {
    await page.click("Play");
    await wait(ms);
  };
}

function gaps(clicks) {
  return clicks.slice(1).map((click, at) => Math.round(click.ms - clicks[at].ms));
}

function tones(clicks) {
  const toneOf = ({ hertz }) => Object.keys(pitches).find((it) => Math.abs(pitches[it] - hertz) < 50);
  return clicks.map(toneOf).join(" ");
}

function assertHeardAt(click, ms) {
  assert.ok(ms - blockMs < click.ms && click.ms < ms + 1, `heard at ${click.ms}, and not ${ms}`);
}

test("a loop is counted in, and then gets faster, with every gap exact", async () => {
  const clicks = await listen(async (page, wait) => {
    await page.click("Loop A, pass 1");
    await page.click("Play");
    await wait(8000);
  });
  assertHeardAt(clicks[0], leadMs);
  assert.deepEqual(gaps(clicks), [1000, 1500, 1000, 1500, 500, 750, 500, 750]);
  assert.equal(tones(clicks), "COUNT count BEAT beat COUNT count BEAT beat COUNT");
});

test("a slow speaker is given its clicks early", async () => {
  const clicks = await listen(playFor(3000), { latencyMs: 200 });
  assertHeardAt(clicks[0], leadMs - 200);
  assert.deepEqual(gaps(clicks), [1000, 1000]);
});

test("Pause silences the clicks that were handed over, and Play sounds again", async () => {
  const clicks = await listen(async (page, wait) => {
    await page.click("Play");
    await wait(1000);
    await page.click("Pause");
    await wait(3500);
    await page.click("Play");
    await wait(2000);
  });
  assert.equal(tones(clicks), "COUNT COUNT count");
  assertHeardAt(clicks[1], 4500 + leadMs);
});

test("a busy second loses no click, and those that a long freeze misses aren't played late", async () => {
  const clicks = await listen(async (page, wait) => {
    await page.click("Play");
    await wait(1000);
    await wait(1000, { isPageBusy: true });
    await wait(500);
    await wait(4000, { isPageBusy: true });
    await wait(2000);
  });
  assert.deepEqual(gaps(clicks), [1000, 1000, 1000, 4000, 1000]);
});

test("after the audio clock stalls, the clicks fall in with the flashing beat again", async () => {
  const clicks = await listen(async (page, wait) => {
    await page.click("Play");
    await wait(1000);
    await wait(400, { isAudioStalled: true });
    await wait(4500);
  });
  assert.equal(clicks.length, 6);

  // An offset of up to 40 ms is left as it is, to keep the beat even.
  assert.ok(Math.abs(clicks[5].ms + 400 - (leadMs + 5000)) < 40 + blockMs, `${clicks[5].ms}`);
});

test("half the volume is a quarter as strong, and none is silent", async () => {
  const [full] = await listen(playFor(1000));
  const [half] = await listen(playFor(1000), { volume: 50 });
  assert.ok(full.peak > 0.7);
  assert.equal(half.peak, full.peak / 4);
  assert.deepEqual(await listen(playFor(1000), { volume: 0 }), []);
});
