#!/usr/bin/env node
// The preview can be read whenever Send is in view, whatever the browser's font.
import assert from "node:assert/strict";
import { isDeepStrictEqual } from "node:util";
import { withTab } from "./support/chromium.mjs";

const warning = "After this, there'd be no way left to say it.";
const fonts = process.argv.length > 2 ? process.argv.slice(2).map(Number) : [16, 20, 24];

// These include each side of the widths where the layout changes, and two that are under 568 high.
const windows = [
  ...[320, 390, 760, 761, 1120, 1121].flatMap(width => [568, 740, 1000].map(height => [width, height])),
  [2560, 1400], [320, 480], [844, 390],
];

// Runs in the page. Returns the lines that are cut off or covered at any of these scroll positions.
function hiddenLines(positions) {
  const preview = document.querySelector(".preview"), hidden = new Set();

  // Taps go through the preview, and so would elementFromPoint.
  preview.style.pointerEvents = "auto";
  const shows = box => [box.left + 1, box.right - 1].every(x =>
    [box.top + 1, box.bottom - 1].every(y => preview.contains(document.elementFromPoint(x, y))));

  for (const [left, top] of positions) {
    scrollTo(left, top);
    for (const line of preview.querySelectorAll("p")) {
      const words = new Range();
      words.selectNodeContents(line);
      if (![...words.getClientRects()].every(shows)) hidden.add(line.textContent);
    }
  }

  return [...hidden];
}

// Runs in the page. Returns scroll positions from where Send's first pixel shows to where its last does.
function positionsWithSend() {
  const page = document.documentElement, tops = [];
  for (let top = 0; top <= page.scrollHeight - page.clientHeight; top++) {
    scrollTo(0, top);
    const send = document.querySelector("#send").getBoundingClientRect();
    if (send.bottom > 0 && send.top < page.clientHeight) tops.push(top);
  }

  return tops
    .filter((_, at) => at % 20 === 0 || at === tops.length - 1)
    .flatMap(top => [[0, top], [page.scrollWidth, top]]);
}

// Runs in the page.
function placeOfSend() {
  scrollTo(0, 0);
  const { left, top } = document.querySelector("#send").getBoundingClientRect();
  const preview = document.querySelector(".preview")?.getBoundingClientRect();
  return { left, top, isCovered: preview !== undefined && preview.right > left };
}

// Makes a draft, and tries its preview with every font in every window.
async function expectReadable(tab, firstPhrases, ending) {
  const settings = windows.flatMap(size => fonts.map(font => [...size, font]));
  const places = new Map(), faults = [];
  await tab.compose(firstPhrases);
  for (const setting of settings) {
    await tab.setWindow(...setting);
    places.set(setting, await tab.run(placeOfSend));
  }

  await tab.compose(ending);
  for (const setting of settings) {
    await tab.setWindow(...setting);
    if (!isDeepStrictEqual(await tab.run(placeOfSend), places.get(setting))) faults.push(`${setting}: Send is moved or covered`);
    const positions = await tab.run(positionsWithSend);
    assert.notEqual(positions.length, 0);
    const hidden = await tab.run(hiddenLines, positions);
    if (hidden.length > 0) faults.push(`${setting} hides: ${hidden.join(" ")}`);
  }

  assert.ok(faults.length === 0, `${faults.length} faults, by width, height and font:\n${faults.join("\n")}`);
}

async function clearDraft(tab) {
  for (let phrase = 0; phrase < 4; phrase++) await tab.click("[aria-label='Delete the last phrase']");
}

const lastLine = tab => tab.run(() => document.querySelector(".preview p:last-of-type").textContent);

await withTab(async tab => {
  await tab.begin("Jules");
  await tab.driftThroughDays(5);
  await tab.sayWhatever("Gordon");
  await tab.openChat("Mom");

  // This has the longest opener and ending, so the draft takes the most room.
  await expectReadable(tab, "Per my last email,|I apologize|the optics", "please don't hate me.");
  assert.equal(await lastLine(tab), warning);

  // Owning up, with two warmths and two moods, makes the tallest preview.
  await clearDraft(tab);
  await expectReadable(tab, "Per my last email,|I apologize|everything", "sorry again.");
  assert.equal(await lastLine(tab), warning);
  for (const [width, height, font] of [[1366, 650, 24], [360, 740, 20]]) {
    await tab.setWindow(width, height, font);
    assert.deepEqual(await tab.run(hiddenLines, [[0, 0], [0, 100]]), []);
  }

  await tab.begin("Mom");
  await tab.driftThroughDays(6);
  await tab.sayWhatever("Mom");
  await expectReadable(tab, "Sorry,|I'm probably|just tired", "please don't hate me.");
  assert.equal(await lastLine(tab), "This doesn't say it.");
});
