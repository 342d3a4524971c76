#!/usr/bin/env node
// A double tap spends nothing on a slow phone, even one that takes over a second to get to it.
import assert from "node:assert/strict";
import { setTimeout as sleep } from "node:timers/promises";
import { playedTo, withTab } from "./chromium.mjs";

// Like a finger, this doesn't wait for the page. The time is given, so a busy machine can't move it.
function tap(tab, spot, atMs) {
  const timestamp = atMs / 1000;
  return Promise.all([
    tab.send("Input.dispatchTouchEvent", { type: "touchStart", touchPoints: [spot], timestamp }),
    tab.send("Input.dispatchTouchEvent", { type: "touchEnd", touchPoints: [], timestamp }),
  ]);
}

function findNextVisitor() {
  const button = document.querySelector(".go");
  button.scrollIntoView();
  const box = button.getBoundingClientRect();
  return { x: box.x + box.width / 2, y: box.y + box.height / 2 };
}

function stallAtFirstClick(stallMs) {
  const stall = () => {
    const until = performance.now() + stallMs;
    while (performance.now() < until);
  };
  addEventListener("click", stall, { once: true });
}

await withTab(async (tab) => {
  await tab.resize(412, 780);
  await tab.send("Emulation.setTouchEmulationEnabled", { enabled: true });
  await tab.send("Emulation.setScrollbarsHidden", { hidden: true });
  for (const [gapMs, stallMs] of [[200, 0], [900, 0], [550, 1500]]) {
    await tab.open(playedTo(35, 12, "stamped"));
    const spot = await tab.run(findNextVisitor);
    await tab.run(stallAtFirstClick, stallMs);
    await tab.drawn();
    await tab.send("Emulation.setCPUThrottlingRate", { rate: 6 });

    const firstMs = Date.now();
    const first = tap(tab, spot, firstMs);
    await sleep(gapMs);
    await Promise.all([first, tap(tab, spot, firstMs + gapMs)]);
    await tab.drawn();
    await sleep(1500);
    await tab.send("Emulation.setCPUThrottlingRate", { rate: 1 });
    const { number, asked } = (await tab.saved()).career;
    assert.deepEqual({ number, asked }, { number: 13, asked: [] }, `taps ${gapMs} ms apart, stalled ${stallMs} ms`);

    // A later tap on the same spot shows that there was a card to hit.
    await tap(tab, spot, Date.now());
    await tab.until(() => document.querySelectorAll(".answer").length === 2);
  }
});
