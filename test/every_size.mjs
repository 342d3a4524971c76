#!/usr/bin/env node
// Every screen fits at the smallest, middling and largest font, in the shortest window, on both sides
// of each width at which the style sheets change the layout. A lookup is tried on a laptop too.
import assert from "node:assert/strict";
import { playedTo, withTab } from "./chromium.mjs";
import { laptopWindows, lookupFaults, mustFit, sidewaysFaults } from "./measures.mjs";

// A touch screen gets taller controls.
const devices = [[16, "mouse"], [20, "mouse"], [24, "mouse"], [24, "touch"]];

// Edition 9's last passport says Groombridge or Pollux, and Groombridge has the longest name.
const longest = playedTo(9, 17, "interview");
const picks = [".rack .need-romance", ".tags button", ".episode .need-romance input"];

// These are what edition 35's visitors want. The number that are stamped right sets the rating.
const wanted = "romance supper work romance work supper refuge family doctor refuge repairs supper party doctor family".split(" ");

// Each has a save, and what to click once it's open.
const screens = {
  "the title screen": [{}],
  "an unreadable save": [{ career: 0 }],
  "Monday's memo": [playedTo(9999, 0, "memo")],
  "Wednesday's memo": [playedTo(9999, 6, "memo")],
  "Saturday's memo": [playedTo(9999, 15, "memo")],
  "the first visitor": [playedTo(35, 0, "interview")],
  "Saturday's first visitor": [playedTo(35, 15, "interview")],
  "Monday's desk": [playedTo(35, 0, "interview"), ".ask"],
  "Thursday's desk": [playedTo(42, 9, "interview"), ".show-western .ask"],
  "Saturday's desk": [longest, ".answer .link", ...picks],
  "a stamped passport": [longest, ...picks.slice(0, 2), ".stamps .go"],
  "the chart": [longest, "[role=tab]:nth-child(2)"],
  "the handbook": [longest, "[role=tab]:nth-child(3)"],
  "an evening": [playedTo(35, 17, "postcards"), "summary"],
  "a middling review": [playedTo(35, 14, "review", wanted.slice(0, 10))],
  "a good review": [playedTo(35, 14, "review", wanted)],
  "Saturday's review": [playedTo(35, 17, "review")],
  "the dialog": [playedTo(35, 0, "memo"), "header button"],
};

function widthsToTry(font) {
  const queries = [...document.styleSheets].flatMap((sheet) => [...sheet.cssRules]).map((rule) => rule.conditionText ?? "");
  const edges = [...queries.join(" ").matchAll(/width[^\d)]*([\d.]+)(px|r?em)/g)]
    .map(([, length, unit]) => Math.floor(length * (unit === "px" ? 1 : font)));
  const widths = [320, 360, 1920, ...edges.flatMap((edge) => [edge - 1, edge, edge + 1])];
  return [...new Set(widths)].filter((width) => width >= 320);
}

// Lists the sizes at which the screen that's open doesn't fit.
async function faultsAtEachSize(tab, { looksUp }) {
  const faults = [];
  for (const [font, pointer] of devices) {
    await tab.send("Emulation.setTouchEmulationEnabled", { enabled: pointer === "touch" });
    await tab.setFontSize(font);
    const shortWindows = (await tab.run(widthsToTry, font)).map((width) => [width, 640]);
    for (const [width, height] of looksUp ? [...shortWindows, ...laptopWindows] : shortWindows) {
      await tab.resize(width, height);
      const found = [...(looksUp ? await tab.run(lookupFaults) : []), ...(await tab.run(sidewaysFaults, mustFit))];
      if (found.length > 0) faults.push(`${font}-pixel type, ${pointer}, ${width} by ${height}: ${found.join("; ")}`);
    }
  }

  return faults;
}

await withTab(async (tab) => {
  const faults = [];
  await tab.send("Emulation.setEmulatedMedia", { features: [{ name: "prefers-reduced-motion", value: "reduce" }] });
  for (const [name, [save, ...clicks]] of Object.entries(screens)) {
    await tab.open(save);
    for (const selector of clicks) {
      await tab.run((each) => document.querySelector(each).click(), selector);
      await tab.drawn();
    }

    // A desk is measured with its greeting looked up, and an untouched one also as it opens.
    const hasGuide = await tab.run(() => !!document.querySelector(".episodes"));
    const found = [];
    if (!hasGuide || clicks.length === 0) found.push(...(await faultsAtEachSize(tab, { looksUp: false })));
    if (hasGuide) found.push(...(await faultsAtEachSize(tab, { looksUp: true })));
    faults.push(...found.map((fault) => `${name}, ${fault}`));
  }

  assert.ok(faults.length === 0, `${faults.length} sizes don't fit:\n${faults.join("\n")}`);
});
