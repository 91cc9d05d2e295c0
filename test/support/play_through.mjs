// Plays a board to a win, and checks that no step moves it on the screen.
import assert from "node:assert/strict";

// A place on the lowest panel, or null if that's out of sight.
async function handhold(tab) {
  const [x, y] = Object.values(await tab.panels()).map((it) => it.place).sort((a, b) => b[1] - a[1])[0];
  const box = await tab.boardBox();
  const top = box.y + y * box.height / 2000;
  return 0 < top && top < await tab.run(() => innerHeight) ? [x, y] : null;
}

// Before each step, any `scroll` runs in the page, to put it where the player would have it.
export async function playThrough(tab, name, scroll) {
  async function step(label, act) {
    if (scroll) {
      await tab.run(scroll);
      await tab.settle();
    }

    const before = await tab.boardBox();
    await act(async () => assert.deepEqual([name, label, await tab.boardBox()], [name, label, before]));
  }

  const press = (label, key) => step(label, async (expectSteady) => {
    await tab.press(key);
    await expectSteady();
  });

  const fidget = () => step("a drag that's given up", async (expectSteady) => {
    const place = await handhold(tab);
    if (!place) return;
    await tab.moveTo(place);
    await tab.down();
    await tab.moveTo([2000 - place[0], place[1] - 300]);
    await expectSteady();
    await tab.press("Escape");
    await tab.up();
    await expectSteady();
  });

  await press("showing a hint", "h");
  await fidget();
  while (await tab.text("#tangle-count") !== "0 tangles") await press("a hint", "h");
  await fidget();
}
