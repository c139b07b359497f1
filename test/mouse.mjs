#!/usr/bin/env node
// A page test can hold only the mouse's main button.
import assert from "node:assert/strict";
import test from "node:test";
import { figures, letGo, openGame, pullBack, shownAim } from "./support/player.mjs";

test("a mouse's right click calls off a pull", async (t) => {
  const tab = await openGame(t);
  await pullBack(tab);
  assert.equal(await shownAim(tab), "37° right at 67%");
  await tab.clickAt({ x: 340, y: 280 }, "right");
  await letGo(tab);
  assert.equal(await figures(tab), "30 30 0/16 0 0");
  assert.equal(await shownAim(tab), "30° right at 85%");
});

for (const button of ["right", "middle"]) {
  test(`the mouse's ${button} button begins no pull`, async (t) => {
    const tab = await openGame(t);
    await pullBack(tab, button);
    assert.deepEqual(await tab.boxes(".band"), []);
    await letGo(tab, button);
    assert.equal(await figures(tab), "30 30 0/16 0 0");
    assert.equal(await shownAim(tab), "30° right at 85%");
  });
}
