#!/usr/bin/env node
// Nothing that's played moves the board, in windows of every layout, with scroll bars that take room.
import { runChecks } from "./support/chromium.mjs";
import { playThrough } from "./support/play_through.mjs";

// In some of these, a win or a hint decides whether the page needs a scroll bar.
const windows = [
  [320, 568], [390, 800], [600, 1500], [768, 1024], [844, 390], [1000, 700], [1000, 1600],
  [1021, 736], [1024, 650], [1024, 768], [1097, 520], [1133, 680], [1280, 585], [1366, 620],
  [1920, 1080],
];

await runChecks(Object.fromEntries(windows.map(([width, height]) => [
  `the board stays still at ${width} by ${height}`,
  async (open) => {
    for (const shift of ["10 pm", "Extra"]) await playThrough(await open(shift, width, height), shift);
  },
])));
