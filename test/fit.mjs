#!/usr/bin/env node
// He, the guide and the buttons have to fit in small windows, and with the browser's text enlarged.
import assert from "node:assert/strict";
import test from "node:test";
import {
  aimAt, figures, feastRoute, follow, hops, openGame, reload, rest,
} from "./support/player.mjs";

async function setScreen(tab, { width, height, font, touch }) {
  await tab.send("Page.setFontSizes", { fontSizes: { standard: font } });
  await tab.send("Emulation.setTouchEmulationEnabled", { enabled: touch });
  await tab.resize(width, height);
  await tab.until(
    (width, height, font, touch) =>
      innerWidth === width && innerHeight === height &&
      getComputedStyle(document.documentElement).fontSize === `${font}px` &&
      matchMedia("(pointer: coarse)").matches === touch,
    width, height, font, touch,
  );
}

// This runs in the page, and says what's off the screen, covered or cut short.
function misfits() {
  const showing = (selector) =>
    [...document.querySelectorAll(selector)]
      .filter((element) => element.checkVisibility({ visibilityProperty: true }))
      .map((element) => ({
        element,
        name: element.getAttribute("class") ?? element.tagName,
        box: element.getBoundingClientRect(),
      }));
  const overlap = (a, b) =>
    a.left < b.right && b.left < a.right && a.top < b.bottom && b.top < a.bottom;
  const leap = showing(".hopper, .dot, .ring, .marker rect");
  const controls = showing("button, input, label b, label small, .board, footer p, .legend");
  const covers = showing(".board, .tools, footer p, .moves");
  const found = new Set();
  for (const { name, box } of [...leap, ...controls]) {
    const isInside =
      box.left >= 0 && box.top >= 0 && box.right <= innerWidth && box.bottom <= innerHeight;
    if (!isInside) found.add(`${name} is off the screen`);
  }

  for (const [parts, others] of [[leap, covers], [controls, controls]]) {
    for (const part of parts) {
      const cover = others.find((other) => other !== part && overlap(other.box, part.box));
      if (cover) found.add(`${part.name} is under ${cover.name}`);
    }
  }

  for (const { name, element } of showing("button, .board")) {
    const isCut =
      element.scrollWidth > element.clientWidth || element.scrollHeight > element.clientHeight;
    if (isCut) found.add(`${name} is too small for its words`);
  }

  return [...found];
}

for (const [width, height, font, touch] of [
  [320, 568, 16, true], [667, 280, 16, false], [667, 280, 16, true], [390, 664, 16, true],
  [390, 664, 20, true], [390, 664, 24, true], [1280, 800, 24, false],
]) {
  const screen = { width, height, font, touch };
  test(`a high leap to the soil is all in sight on ${JSON.stringify(screen)}`, async (t) => {
    const tab = await openGame(t);
    await setScreen(tab, screen);
    await reload(tab);
    await follow(tab, [[15, 100], [20, 100], [20, 100]]);
    await aimAt(tab, 5, 100);
    await rest(tab);
    assert.equal(await figures(tab), "27 23 5/16 2 0");
    assert.equal((await tab.boxes(".dot, .ring")).length, 44);
    assert.deepEqual(await tab.run(misfits), []);
  });
}

test("with the usual text, the soil begins at a set place in each size of window", async (t) => {
  const tab = await openGame(t);
  await aimAt(tab, 0, 15);
  for (const [width, height, soil] of [
    [1280, 800, 650], [390, 800, 610], [320, 568, 378], [844, 390, 295], [667, 375, 235],
    [667, 280, 185],
  ]) {
    await setScreen(tab, { width, height, font: 16, touch: false });
    await rest(tab);
    assert.equal(Math.round((await tab.boxes(".soil"))[0].top), soil, `${width} by ${height}`);
  }
});

// These are README.md's limits: the smallest windows, and the largest text that each of them fits.
const limits = [
  [320, 568, 16], [480, 320, 16], [667, 280, 16], [390, 664, 24], [720, 480, 24], [1000, 420, 24],
];

// The same seed always gives the same numbers. Set SEED to try others.
function drawer(seed) {
  return (low, high) => {
    seed = (seed * 48271) % 2147483647;
    return low + (seed % (high - low + 1));
  };
}

// A layout is tightest just past a limit, or just past a width or height where it changes.
function screenWithin([leastWidth, leastHeight, largestFont], draw) {
  const font = draw(0, 1) ? largestFont : draw(12, largestFont);
  const length = (least, ems) => {
    const edge = Math.floor(ems[draw(0, ems.length - 1)] * font) + draw(-1, 1);
    return Math.max(least, [least, edge, edge, least + draw(0, 300), draw(0, 2000)][draw(0, 4)]);
  };
  const width = length(leastWidth, [20, 25, 30, 40, 45, 54]);
  const height = length(leastHeight, [20, 31.25]);
  return { width, height, font, touch: draw(0, 1) === 1 };
}

const stances = {
  "the start": [],
  "a high stem": [[20, 100], [15, 100], [15, 100]],
  "the tallest stem": feastRoute.slice(0, 9),
  "the door": feastRoute,
  "a bridge, with the longest news": [...hops(14), [10, 100], [15, 100]],
  "the soil, after a fold": [[30, 88], [36, 74]],
};

for (const [index, [stance, route]] of Object.entries(stances).entries()) {
  test(`within the limits, everything fits as he aims from ${stance}`, async (t) => {
    const draw = drawer(1000 * Number(process.env.SEED ?? 1) + index);
    const tab = await openGame(t);
    await follow(tab, route);
    const smallest = limits.map(([width, height, font]) => ({ width, height, font, touch: true }));
    const drawn = Array(4).fill(limits).flat().map((limit) => screenWithin(limit, draw));
    const faults = [];
    for (const screen of [...smallest, ...drawn]) {
      await setScreen(tab, screen);
      for (const aim of [[draw(-8, 8), 100], [draw(-135, 135), draw(15, 100)]]) {
        await aimAt(tab, ...aim);
        await rest(tab);
        const found = await tab.run(misfits);
        if (found.length > 0) faults.push(`${JSON.stringify(screen)} at ${aim}: ${found}`);
      }
    }

    assert.deepEqual(faults, []);
  });
}

test("at each limit, the ending's stars and buttons are within its sides", async (t) => {
  const tab = await openGame(t);
  await follow(tab, feastRoute);
  await tab.press("s");
  await tab.waitFor(".ending");
  for (const [width, height, font] of limits) {
    await setScreen(tab, { width, height, font, touch: true });
    const [sheet] = await tab.boxes(".ending");
    for (const part of await tab.boxes(".ending :is(.stars, button)")) {
      assert.ok(sheet.left <= part.left && part.right <= sheet.right, `${width} by ${height}`);
    }
  }
});
