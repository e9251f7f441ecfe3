#!/usr/bin/env node
// A browser takes its wake lock back from a page that's hidden, which a page test doesn't do.
import assert from "node:assert/strict";
import { test } from "node:test";
import { setTimeout as sleep } from "node:timers/promises";
import { withPage } from "./chromium.mjs";

function watchLocks() {
  const request = WakeLock.prototype.request;
  window.locks = [];
  WakeLock.prototype.request = async function (...args) {
    locks.push(await request.apply(this, args));
    return locks.at(-1);
  };
}

async function becomes(page, read, expected, message) {
  for (let tries = 0; tries < 200 && (await page.run(read)) !== expected; tries++) await sleep(50);
  assert.equal(await page.run(read), expected, message);
}

// After each step, the page should hold one lock if it's playing and in sight, and otherwise none.
async function follow(steps) {
  await withPage({ stored: {}, prepare: watchLocks }, async (page) => {
    await page.send("Browser.grantPermissions", { permissions: ["wakeLockScreen"] });
    await page.click("Loop A, pass 1");
    let isPlaying = false, isShown = true;
    for (const [at, step] of steps.entries()) {
      if (step === "play" || step === "pause") {
        isPlaying = step === "play";
        await page.run(() => document.querySelector(".play").click());
      } else {
        isShown = step === "show";
        if (isShown) await page.send("Page.bringToFront");
        else await page.send("Target.createTarget", { url: "about:blank" });
        await becomes(page, () => document.hidden, !isShown);
      }

      const countHeld = () => locks.filter((lock) => !lock.released).length;
      await becomes(page, countHeld, Number(isPlaying && isShown), steps.slice(0, at + 1).join(" "));
    }
  });
}

test("the screen stays on after a look at another tab", () => follow(["play", "hide", "show"]));

test("the screen is kept on just while the page plays in sight, whichever changes first", () =>
  follow("play pause hide play show hide pause show play hide pause play show pause".split(" ")));
