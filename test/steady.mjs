#!/usr/bin/env node
// Nothing that's played moves the board, in windows of every layout, with scroll bars that take room.
import assert from "node:assert/strict";
import { runChecks } from "./support/chromium.mjs";

// In some of these, a win or a hint decides whether the page needs a scroll bar.
const windows = [
  [320, 568], [390, 800], [600, 1500], [768, 1024], [844, 390], [1000, 700], [1000, 1600],
  [1024, 650], [1024, 768], [1097, 520], [1133, 680], [1280, 585], [1366, 620], [1920, 1080],
];

// Where the board is on the page.
const place = (tab) => tab.run(() => {
  const { x, y, width, height } = document.querySelector("#board").getBoundingClientRect();
  return { x, y: y + scrollY, width, height };
});

// Drags the lowest panel a little, and gives up the drag.
async function fidget(tab, expectSteady) {
  const [x, y] = Object.values(await tab.panels()).map((it) => it.place).sort((a, b) => b[1] - a[1])[0];
  await tab.moveTo([x, y]);
  await tab.down();
  await tab.moveTo([2000 - x, y - 300]);
  await expectSteady("a drag");
  await tab.press("Escape");
  await tab.up();
  await expectSteady("giving up a drag");
}

async function playThrough(tab, name) {
  const before = await place(tab);
  const expectSteady = async (step) => assert.deepEqual([name, step, await place(tab)], [name, step, before]);
  await tab.press("h");
  await fidget(tab, expectSteady);
  while (await tab.text("#tangle-count") !== "0 tangles") {
    for (const step of ["showing a hint", "taking it"]) {
      await tab.press("h");
      await expectSteady(step);
    }
  }

  await fidget(tab, expectSteady);
}

await runChecks(Object.fromEntries(windows.map(([width, height]) => [
  `the board stays still at ${width} by ${height}`,
  async (open) => {
    for (const shift of ["10 pm", "Extra"]) await playThrough(await open(shift, width, height), shift);
  },
])));
