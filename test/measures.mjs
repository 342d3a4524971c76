// What the page has to do at any font size. Each function runs in the page, and lists what's wrong.
import { readFileSync } from "node:fs";

// The page tests share this list, through site/src/layouts.tests.
export const mustFit = readFileSync(new URL("../site/src/must_fit.txt", import.meta.url), "utf8").trim().split("\n");

// These run from half of a laptop's screen to all of it. They don't go by any layout's width.
export const laptopWindows = [741, 768, 840, 1101, 1280].map((width) => [width, 730]);

export function sidewaysFaults(selectors) {
  const faults = [...document.querySelectorAll(selectors.join(", "))]
    .filter((part) => part.scrollWidth > part.clientWidth + (part.matches("html") ? 0 : 1))
    .map((part) => `${part.classList[0] ?? part.localName} is ${part.scrollWidth} wide in ${part.clientWidth}`);

  for (const tab of document.querySelectorAll("[role=tab]")) {
    const box = tab.getBoundingClientRect();
    const row = tab.parentElement.getBoundingClientRect();
    const isWhole = row.left <= box.left + 0.5 && box.right <= row.right + 0.5 && tab.scrollWidth <= tab.clientWidth;
    if (!isWhole) faults.push(`the tab ${tab.textContent} is cut off`);
  }

  return faults;
}

// Presses Look up, and measures as much of the list of scenes as is then in sight.
export async function lookupFaults() {
  scrollTo(0, 0);
  document.querySelector(".answer .link").click();
  await new Promise((resolve) => setTimeout(resolve));

  const list = document.querySelector(".episodes");
  const boxes = [list, list.closest(".book")].map((part) => part.getBoundingClientRect());
  const top = Math.max(0, ...boxes.map((box) => box.top));
  const height = Math.min(innerHeight, ...boxes.map((box) => box.bottom)) - top;
  const hasRoom = list.clientWidth >= 240 && height >= 200;
  return hasRoom ? [] : [`the scenes get ${list.clientWidth} by ${Math.floor(height)}`];
}
