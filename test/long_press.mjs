#!/usr/bin/env node
// A finger that rests makes the browser ask for its menu, just as a mouse's right click does.
import assert from "node:assert/strict";
import test from "node:test";
import { setTimeout as sleep } from "node:timers/promises";
import { until } from "./support/chromium.mjs";
import { aimAt, figures, openGame, rest, shownAim } from "./support/player.mjs";

// Only DevTools' kind of touch has a long press. Its steps get no reply, so the page listens.
async function openPhone(t) {
  const tab = await openGame(t, { width: 390, height: 800, touch: true });
  await tab.send("Emulation.setEmitTouchEventsForMouse", { enabled: true });
  await tab.run(() => {
    window.menus = [];
    addEventListener("contextmenu", (event) => menus.push(event));
    for (const type of ["pointerdown", "pointermove", "pointerup"]) {
      addEventListener(type, ({ x, y }) => (window.lastHeard = [type, x, y].join()));
    }
  });
  return tab;
}

const heardAs = { Pressed: "pointerdown", Moved: "pointermove", Released: "pointerup" };

async function finger(tab, action, x, y) {
  const step = (y) => void tab.mouse(action, x, y).catch(() => {});
  const expected = [heardAs[action], x, y].join();
  step(y);
  await until(`the page hears ${expected}`, async () => {
    await sleep(50);
    if ((await tab.run(() => window.lastHeard)) === expected) return true;

    // A busy Chromium can drop the move that begins a drag, where a real finger would send more.
    if (action === "Moved") [y + 1, y].forEach(step);
  });
}

test("a finger can rest before a pull and during it", async (t) => {
  const tab = await openPhone(t);
  await finger(tab, "Pressed", 200, 300);
  await sleep(2500);
  await finger(tab, "Released", 200, 300);
  assert.equal(await figures(tab), "30 30 0/16 0 0");
  await finger(tab, "Pressed", 200, 300);
  await sleep(2500);
  await finger(tab, "Moved", 140, 380);
  assert.equal(await shownAim(tab), "37° right at 67%");
  await sleep(1000);
  await finger(tab, "Released", 140, 380);
  assert.equal(await figures(tab), "29 30 0/16 0 0");
});

// These are where the finger has got to: nowhere, a wobble, part of the way, back again, and there.
const strokes = [[0, 0], [-3, 4], [-30, 40], [0, 0], [-60, 80]];

for (const [place, y] of [["the sky", 300], ["the figures", 100], ["the news", 650]]) {
  test(`wherever a pull from ${place} rests, it leaps as one that doesn't`, async (t) => {
    const tab = await openPhone(t);
    for (const restAt of strokes.keys()) {
      for (const [index, [dx, dy]] of strokes.entries()) {
        await finger(tab, index === 0 ? "Pressed" : "Moved", 200 + dx, y + dy);
        if (index === restAt) await sleep(900);
      }

      assert.equal(await shownAim(tab), "37° right at 67%");
      await finger(tab, "Released", 140, y + 80);
      assert.match(await figures(tab), new RegExp(`^${29 - restAt} `));
      await rest(tab);
      await aimAt(tab, 30, 85);
    }

    // On a phone, a menu that opened would take the finger away from the page.
    const wereRefused = await tab.run(() => menus.map((event) => event.defaultPrevented));
    assert.ok(wereRefused.length > 0 && wereRefused.every(Boolean));
  });
}

for (const [name, callOff] of [
  ["Escape", (tab) => tab.press("Escape")],
  ["a mouse's right click", (tab) => tab.clickAt({ x: 140, y: 380 }, "right")],
]) {
  test(`${name} calls off the pull of a finger that has rested`, async (t) => {
    const tab = await openPhone(t);
    await finger(tab, "Pressed", 200, 300);
    await sleep(900);
    await finger(tab, "Moved", 140, 380);
    assert.equal(await shownAim(tab), "37° right at 67%");
    await callOff(tab);
    await tab.until(() => !document.querySelector(".band"));
    await finger(tab, "Released", 140, 380);
    assert.equal(await figures(tab), "30 30 0/16 0 0");
    assert.equal(await shownAim(tab), "30° right at 85%");
  });
}
