#!/usr/bin/env node
// Rolls of the wheel, with the mouse at rest where the piece under it changes.
import assert from "node:assert/strict";
import { setTimeout as sleep } from "node:timers/promises";
import { runChecks } from "./support/chromium.mjs";

// On 2 am as it's dealt, this is on A. Once A has turned a notch, it's on the halo of A's cluster.
const cornerOfA = [672, 175];

// How far each panel that has changed has turned. A heading is read back to within a degree.
function turns(before, after) {
  const changed = Object.keys(before).filter((it) => JSON.stringify(before[it]) !== JSON.stringify(after[it]));
  const degrees = (it) => 5 * Math.round((after[it].heading - before[it].heading + 360) / 5) % 360;
  return Object.fromEntries(changed.map((it) => [it, degrees(it)]));
}

await runChecks({
  async "a roll that begins on a panel's corner keeps to that panel, through a long pause"(open) {
    const tab = await open("2 am");
    const dealt = await tab.panels();
    await tab.moveTo(cornerOfA);
    await tab.roll(3);
    const turned = await tab.panels();
    assert.deepEqual(turns(dealt, turned), { A: 45 });
    assert.deepEqual([turned.A.place, turned.B.place, turned.C.place], [[672, 308], [200, 453], [561, 789]]);
    await sleep(5000);
    await tab.roll(-3);
    assert.deepEqual(await tab.panels(), dealt);
    assert.deepEqual([await tab.text("#tangle-count"), await tab.text("#effort")], ["6 tangles", "1 move"]);
    await tab.moveTo(dealt.D.place);
    await tab.roll(1);
    assert.deepEqual(turns(dealt, await tab.panels()), { D: 15 });
    assert.equal(await tab.text("#effort"), "2 moves");
  },

  async "a roll that begins on a halo keeps to the cluster"(open) {
    for (const place of [[560, 610], [150, 300]]) {
      const tab = await open("2 am");
      const dealt = await tab.panels();
      await tab.moveTo(place);
      await tab.roll(3);
      assert.deepEqual(turns(dealt, await tab.panels()), { A: 45, B: 45, C: 45 });
      await tab.roll(-3);
      assert.deepEqual(await tab.panels(), dealt);
      assert.equal(await tab.text("#effort"), "1 move");
    }
  },

  async "wherever a roll begins, every notch moves just what the first did, or else scrolls"(open) {
    // This window is short enough for the page to carry the board along under the mouse.
    const tab = await open("6 am", 800, 900);
    const dealt = await tab.panels();
    let seed = 1;
    const below = (limit) => (seed = seed * 48271 % 2147483647) % limit;
    const seen = new Set();
    for (let i = 0; i < 40; i++) {
      const [x, y] = [40 + below(720), 100 + below(760)];
      await tab.press("Escape");
      await tab.moveToPixel(x, y);
      const top = (await tab.boardBox()).y;
      await tab.roll(1);
      const held = Object.keys(turns(dealt, await tab.panels()));
      await tab.roll(3);
      const wanted = Object.fromEntries(held.map((letter) => [letter, 60]));
      assert.deepEqual([x, y, turns(dealt, await tab.panels())], [x, y, wanted]);
      assert.deepEqual([x, y, (await tab.boardBox()).y], [x, y, held.length > 0 ? top : top - 480]);
      await tab.roll(-4);
      assert.deepEqual([x, y, await tab.panels()], [x, y, dealt]);
      seen.add(Math.min(held.length, 2));
    }

    assert.equal(seen.size, 3, "some rolls begin on nothing, some on a panel and some on a cluster");
  },

  async "a roll ends just when the mouse has gone over 8 pixels, or its piece isn't picked"(open) {
    const stray = (...path) => async (tab) => {
      const { x, y } = tab.pixel;
      for (const [right, down] of path) await tab.moveToPixel(x + right, y + down);
    };
    const focusPanel = (tab, number) =>
      tab.run((number) => document.querySelectorAll("[aria-label=Panels] button")[number].focus(), number);
    const interruptions = [
      ["8 pixels left", false, stray([-8, 0])],
      ["8 pixels each way", false, stray([8, 0], [0, -8], [0, 8], [-8, 0], [0, 0])],
      ["picking it again", false, (tab) => focusPanel(tab, 0)],
      ["9 pixels left", true, stray([-9, 0])],
      ["9 pixels left in small steps", true, stray([-3, 0], [-6, 0], [-9, 0])],
      ["6 pixels left and 6 up", true, stray([-6, -6])],
      ["9 pixels and back", true, stray([9, 0], [0, 0])],
      ["off the board and back", true, stray([-400, 0], [0, 0])],
      ["Escape", true, (tab) => tab.press("Escape")],
      ["picking another and then it", true, async (tab) => { await focusPanel(tab, 3); await focusPanel(tab, 0); }],
    ];
    for (const [name, endsRoll, interrupt] of interruptions) {
      const tab = await open("2 am");
      await tab.moveTo(cornerOfA);
      await tab.roll(2);
      const before = await tab.panels();
      await interrupt(tab);
      await tab.roll(1);
      const turned = turns(before, await tab.panels());
      assert.deepEqual([name, turned], [name, endsRoll ? { A: 15, B: 15, C: 15 } : { A: 15 }]);
    }
  },

  async "the wheel turns the panel that's being dragged, and nothing behind a dialog"(open) {
    const tab = await open("2 am");
    const dealt = await tab.panels();
    await tab.moveTo(dealt.D.place);
    await tab.down();
    await tab.moveTo([1950, 50]);
    await tab.roll(2);
    await tab.moveTo(dealt.D.place);
    await tab.up();
    await tab.roll(1);
    await tab.click("How to play");
    await tab.roll(1);
    assert.deepEqual(turns(dealt, await tab.panels()), { D: 45 });
  },
});
