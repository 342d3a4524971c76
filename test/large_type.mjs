#!/usr/bin/env node
// With a large font, the first case's scenes are in large type, and each can be penciled in.
// every_size.mjs checks that they have room, and that everything fits.
import assert from "node:assert/strict";
import { playedTo, withTab } from "./chromium.mjs";
import { laptopWindows } from "./measures.mjs";

// Clicks whatever is on top at each scene's Work mark, and lists the scenes that took the note.
async function pencilEveryScene() {
  for (const mark of document.querySelectorAll(".episode .need-work")) {
    mark.scrollIntoView({ block: "nearest" });
    const box = mark.getBoundingClientRect();
    document.elementFromPoint(box.x + box.width / 2, box.y + box.height / 2)?.click?.();
    await new Promise((resolve) => setTimeout(resolve));
  }

  return Object.keys(JSON.parse(localStorage.getItem("arrivals")).notes);
}

await withTab(async (tab) => {
  for (const font of [24, 20]) {
    await tab.setFontSize(font);
    for (const [width, height] of laptopWindows) {
      const where = `with ${font}-pixel type, ${width} wide`;
      await tab.resize(width, height);
      await tab.open(playedTo(35, 0, "interview"));
      await tab.run(() => document.querySelector(".answer .link").click());
      await tab.drawn();
      const titles = ["Situations Vacant", "Hearts Are Trumps", "The Lightning Lunch"];
      assert.deepEqual(await tab.run(pencilEveryScene), titles, where);

      const size = await tab.run(() => parseFloat(getComputedStyle(document.querySelector(".scene")).fontSize));
      assert.ok(Math.abs(size - 0.98 * font) < 0.01, `${where}: a scene's text is ${size} pixels`);
    }
  }
});
