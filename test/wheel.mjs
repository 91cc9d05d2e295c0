#!/usr/bin/env node
// Rolls of the wheel, with the mouse at rest where the piece under it changes.
import assert from "node:assert/strict";
import { setTimeout as sleep } from "node:timers/promises";
import { runChecks } from "./support/chromium.mjs";

// On 2 am as it's dealt, this is on A. Once A has turned a notch, it's on the halo of A's cluster.
const cornerOfA = [672, 175];

// How far each panel that has changed has turned. A heading is read back to within a degree.
function turns(before, after) {
  const changed = Object.keys(before).filter((it) => JSON.stringify(before[it]) !== JSON.stringify(after[it]));
  const degrees = (it) => 5 * Math.round((after[it].heading - before[it].heading + 360) / 5) % 360;
  return Object.fromEntries(changed.map((it) => [it, degrees(it)]));
}

await runChecks({
  async "a roll that begins on a panel's corner keeps to that panel, through a long pause"(open) {
    const tab = await open("2 am");
    const dealt = await tab.panels();
    await tab.moveTo(cornerOfA);
    await tab.roll(3);
    const turned = await tab.panels();
    assert.deepEqual(turns(dealt, turned), { A: 45 });
    assert.deepEqual([turned.A.place, turned.B.place, turned.C.place], [[672, 308], [200, 453], [561, 789]]);
    await sleep(5000);
    await tab.roll(-3);
    assert.deepEqual(await tab.panels(), dealt);
    assert.deepEqual([await tab.text("#tangle-count"), await tab.text("#effort")], ["6 tangles", "1 move"]);
    await tab.moveTo(dealt.D.place);
    await tab.roll(1);
    assert.deepEqual(turns(dealt, await tab.panels()), { D: 15 });
    assert.equal(await tab.text("#effort"), "2 moves");
  },

  async "a roll that begins on a halo keeps to the cluster"(open) {
    for (const place of [[560, 610], [150, 300]]) {
      const tab = await open("2 am");
      const dealt = await tab.panels();
      await tab.moveTo(place);
      await tab.roll(3);
      assert.deepEqual(turns(dealt, await tab.panels()), { A: 45, B: 45, C: 45 });
      await tab.roll(-3);
      assert.deepEqual(await tab.panels(), dealt);
      assert.equal(await tab.text("#effort"), "1 move");
    }
  },
});
