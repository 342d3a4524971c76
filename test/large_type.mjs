#!/usr/bin/env node
// With a large font, the first case can be worked, and a phone doesn't scroll sideways.
import assert from "node:assert/strict";
import { playedTo, withTab } from "./chromium.mjs";
import { lookupFaults, mustFit, sidewaysFaults } from "./measures.mjs";

// Clicks whatever is on top at each scene's Work mark, and lists the scenes that took the note.
async function pencilEveryScene() {
  for (const mark of document.querySelectorAll(".episode .need-work")) {
    mark.scrollIntoView({ block: "nearest" });
    const box = mark.getBoundingClientRect();
    document.elementFromPoint(box.x + box.width / 2, box.y + box.height / 2)?.click?.();
    await new Promise((resolve) => setTimeout(resolve));
  }

  return Object.keys(JSON.parse(localStorage.getItem("arrivals")).notes);
}

await withTab(async (tab) => {
  for (const font of [24, 20]) {
    await tab.setFontSize(font);
    for (const width of [741, 768, 840, 1101, 1280]) {
      const where = `with ${font}-pixel type, ${width} wide`;
      await tab.resize(width, 730);
      await tab.open(playedTo(35, 0, "interview"));
      const faults = [...(await tab.run(lookupFaults)), ...(await tab.run(sidewaysFaults, mustFit))];
      assert.deepEqual(faults, [], `${where}: ${faults}`);
      const titles = ["Situations Vacant", "Hearts Are Trumps", "The Lightning Lunch"];
      assert.deepEqual(await tab.run(pencilEveryScene), titles, where);

      const size = await tab.run(() => parseFloat(getComputedStyle(document.querySelector(".scene")).fontSize));
      assert.ok(Math.abs(size - 0.98 * font) < 0.01, `${where}: a scene's text is ${size} pixels`);
    }
  }

  await tab.setFontSize(24);
  await tab.resize(320, 640);
  for (const [number, stage] of [[0, "interview"], [15, "interview"], [17, "review"]]) {
    await tab.open(playedTo(35, number, stage));
    const faults = await tab.run(sidewaysFaults, mustFit);
    assert.deepEqual(faults, [], `visitor ${number}, ${stage}: ${faults}`);
  }
});
