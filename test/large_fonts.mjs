#!/usr/bin/env node
// The preview can be read whenever Send is in view, whatever the browser's font.
import assert from "node:assert/strict";
import { withTab } from "./support/chromium.mjs";

const warning = "After this, there'd be no way left to say it.";

// Runs in the page. Returns the lines that are cut off or covered at any of these scroll positions.
function hiddenLines(positions) {
  const preview = document.querySelector(".preview"), hidden = new Set();

  // Taps go through the preview, and so would elementFromPoint.
  preview.style.pointerEvents = "auto";
  const shows = box => [box.left + 1, box.right - 1].every(x =>
    [box.top + 1, box.bottom - 1].every(y => preview.contains(document.elementFromPoint(x, y))));

  for (const [left, top] of positions) {
    scrollTo(left, top);
    for (const line of preview.querySelectorAll("p")) {
      const words = new Range();
      words.selectNodeContents(line);
      if (![...words.getClientRects()].every(shows)) hidden.add(line.textContent);
    }
  }

  return [...hidden];
}

const lastLine = tab => tab.run(() => document.querySelector(".preview p:last-of-type").textContent);

await withTab(async tab => {
  await tab.begin("Jules");
  await tab.driftThroughDays(5);
  await tab.sayWhatever("Gordon");
  await tab.openChat("Mom");
  await tab.compose("Per my last email,|I apologize|everything|sorry again.");
  assert.equal(await lastLine(tab), warning);
  for (const [width, height, font] of [[1366, 650, 24], [360, 740, 20]]) {
    await tab.setWindow(width, height, font);
    assert.deepEqual(await tab.run(hiddenLines, [[0, 0], [0, 100]]), []);
  }
});
