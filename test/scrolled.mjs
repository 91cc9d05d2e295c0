#!/usr/bin/env node
// Nothing that's played scrolls the page, wherever the player has scrolled it to.
import { runChecks } from "./support/chromium.mjs";
import { playThrough } from "./support/play_through.mjs";

const windows = [[390, 800], [768, 1024], [844, 390], [1000, 700], [1097, 380], [1097, 520]];

const scrolls = {
  "to the middle of the board": () => {
    const board = document.querySelector("#board").getBoundingClientRect();
    scrollBy(0, Math.round(board.y + board.height / 2));
  },
  "to the end": () => scrollTo(0, document.documentElement.scrollHeight),
};

await runChecks(Object.fromEntries(windows.map(([width, height]) => [
  `the page stays where it's scrolled at ${width} by ${height}`,
  async (open) => {
    for (const [name, scroll] of Object.entries(scrolls)) {
      await playThrough(await open("11 pm", width, height), name, scroll);
    }
  },
])));
