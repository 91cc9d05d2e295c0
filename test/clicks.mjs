#!/usr/bin/env node
// Second clicks as a browser counts them, so that the double clicks are Chromium's own.
import assert from "node:assert/strict";
import { runChecks } from "./support/chromium.mjs";

// Clicks, and presses there again. The second press goes along the path before it's let go.
async function pressTwice(tab, place, path) {
  await tab.moveTo(place);
  await tab.down();
  await tab.up();
  await tab.down(2);
  for (const next of path) await tab.moveTo(next);
  await tab.up(2);
}

await runChecks({
  async "a second click that drags a panel only slides it, and one that stays still flips it"(open) {
    const tab = await open("11 pm");
    const dealt = await tab.panels();
    await pressTwice(tab, dealt.A.place, [[1414, 843]]);
    assert.deepEqual(await tab.panels(), { ...dealt, A: { ...dealt.A, place: [1414, 843] } });
    assert.equal(await tab.text("#effort"), "1 move");
    await tab.click("Undo");
    await pressTwice(tab, dealt.A.place, []);
    assert.notEqual((await tab.panels()).A.isBack, dealt.A.isBack);
    assert.equal(await tab.text("#effort"), "1 move");
  },

  async "a second click that drags a ring only turns its panel"(open) {
    const tab = await open("11 pm");
    const dealt = await tab.panels();
    await tab.moveTo(dealt.A.place);
    await tab.down();
    await tab.up();
    await pressTwice(tab, [1332, 843], [dealt.B.place]);
    const turned = await tab.panels();
    assert.notEqual(turned.A.heading, dealt.A.heading);
    assert.deepEqual(turned, { ...dealt, A: { ...dealt.A, heading: turned.A.heading } });
    assert.equal(await tab.text("#effort"), "1 move");
  },
});
