#!/usr/bin/env node
// He, the guide and the buttons have to fit in small windows, and with the browser's text enlarged.
import assert from "node:assert/strict";
import test from "node:test";
import { aimAt, figures, follow, openGame, reload, rest } from "./support/player.mjs";

async function setScreen(tab, { width, height, font, touch }) {
  await tab.send("Page.setFontSizes", { fontSizes: { standard: font } });
  await tab.send("Emulation.setTouchEmulationEnabled", { enabled: touch });
  await tab.resize(width, height);
  await tab.until(
    (width, height, font, touch) =>
      innerWidth === width && innerHeight === height &&
      getComputedStyle(document.documentElement).fontSize === `${font}px` &&
      matchMedia("(pointer: coarse)").matches === touch,
    width, height, font, touch,
  );
}

// This runs in the page, and says what's off the screen, covered or cut short.
function misfits() {
  const showing = (selector) =>
    [...document.querySelectorAll(selector)]
      .filter((element) => element.checkVisibility({ visibilityProperty: true }))
      .map((element) => ({
        element,
        name: element.getAttribute("class") ?? element.tagName,
        box: element.getBoundingClientRect(),
      }));
  const overlap = (a, b) => a.left < b.right && b.left < a.right && a.top < b.bottom && b.top < a.bottom;
  const leap = showing(".hopper, .dot, .ring, .marker rect");
  const controls = showing("button, input, label b, label small, .board, footer p");
  const covers = showing(".board, .tools, footer p, .moves");
  const found = new Set();
  for (const { name, box } of [...leap, ...controls]) {
    const isInside = box.left >= 0 && box.top >= 0 && box.right <= innerWidth && box.bottom <= innerHeight;
    if (!isInside) found.add(`${name} is off the screen`);
  }

  for (const [parts, others] of [[leap, covers], [controls, controls]]) {
    for (const part of parts) {
      const cover = others.find((other) => other !== part && overlap(other.box, part.box));
      if (cover) found.add(`${part.name} is under ${cover.name}`);
    }
  }

  for (const { name, element } of showing("button, .board")) {
    const isCut = element.scrollWidth > element.clientWidth || element.scrollHeight > element.clientHeight;
    if (isCut) found.add(`${name} is too small for its words`);
  }

  return [...found];
}

for (const [width, height, font, touch] of [
  [320, 568, 16, true], [667, 280, 16, false], [667, 280, 16, true], [390, 664, 16, true],
  [390, 664, 20, true], [390, 664, 24, true], [1280, 800, 24, false],
]) {
  const screen = { width, height, font, touch };
  test(`a high leap to the soil is all in sight on ${JSON.stringify(screen)}`, async (t) => {
    const tab = await openGame(t);
    await setScreen(tab, screen);
    await reload(tab);
    await follow(tab, [[15, 100], [20, 100], [20, 100]]);
    await aimAt(tab, 5, 100);
    await rest(tab);
    assert.equal(await figures(tab), "27 23 5/16 2 0");
    assert.equal((await tab.boxes(".dot, .ring")).length, 44);
    assert.deepEqual(await tab.run(misfits), []);
  });
}
