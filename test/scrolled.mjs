#!/usr/bin/env node
// Nothing that's played scrolls the page, wherever the player has scrolled it to.
import assert from "node:assert/strict";
import { runChecks } from "./support/chromium.mjs";
import { playThrough } from "./support/play_through.mjs";

const windows = [[390, 800], [768, 1024], [844, 390], [1000, 700], [1097, 380], [1097, 520]];

const scrolls = {
  "to the middle of the board": () => {
    const board = document.querySelector("#board").getBoundingClientRect();
    scrollBy(0, Math.round(board.y + board.height / 2));
  },
  "to the end": () => scrollTo(0, document.documentElement.scrollHeight),
};

const checks = Object.fromEntries(windows.map(([width, height]) => [
  `the page stays where it's scrolled at ${width} by ${height}`,
  async (open) => {
    for (const [name, scroll] of Object.entries(scrolls)) {
      await playThrough(await open("11 pm", width, height), name, scroll);
    }
  },
]));

checks["the room that's kept is given up on scrolling back, or in a window of another size"] = async (open) => {
  const tab = await open("11 pm", 768, 1024);
  const heightAfter = async (act) => {
    await act();
    await tab.settle();
    return tab.run(() => document.documentElement.scrollHeight);
  };
  const plain = await heightAfter(() => {});
  const withHint = await heightAfter(() => tab.press("h"));
  assert.ok(withHint > plain);
  assert.equal(await heightAfter(() => tab.run(scrolls["to the end"])), withHint);
  assert.equal(await heightAfter(() => tab.press("Escape")), withHint);
  assert.equal(await heightAfter(() => tab.run(() => scrollBy(0, -200))), plain);
  assert.equal(await heightAfter(() => tab.resize(1280, 800)), 800);
};

await runChecks(checks);
