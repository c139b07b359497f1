#!/usr/bin/env node
// A contrast theme takes the page's colors away, and an earned star still has to stand out.
import assert from "node:assert/strict";
import test from "node:test";
import { feastRoute, follow, hops, openGame, reload } from "./support/player.mjs";

// This runs in the page. For each star, it gives how far its middle is from the color behind it,
// from 0 to 1, and then how far any part of it is.
async function contrasts(picture, selector) {
  const bytes = Uint8Array.from(atob(picture), (letter) => letter.charCodeAt(0));
  const bitmap = await createImageBitmap(new Blob([bytes]));
  const pen = new OffscreenCanvas(bitmap.width, bitmap.height).getContext("2d");
  pen.drawImage(bitmap, 0, 0);
  const color = (x, y) => [...pen.getImageData(x, y, 1, 1).data.slice(0, 3)];
  return [...document.querySelectorAll(`${selector} .stars > *`)].map((star) => {
    const { x, y, width, height } = star.getBoundingClientRect();
    const row = star.parentElement.getBoundingClientRect();
    const behind = color(row.left - 1, row.top);
    const contrast = (across) => {
      const here = color(x + across, y + height / 2);
      return Math.max(...here.map((part, index) => Math.abs(part - behind[index]))) / 255;
    };
    const line = Array.from({ length: width }, (_, across) => contrast(across));
    return [contrast(width / 2), Math.max(...line)];
  });
}

// These are the stars as they look: "*" is solid, "o" is hollow or faint, and "?" is neither.
async function seen(tab, selector) {
  await tab.waitFor(selector);
  const { data } = await tab.send("Page.captureScreenshot");
  const look = ([middle, most]) => (middle > 0.6 ? "*" : middle < 0.25 && most > 0.1 ? "o" : "?");
  return (await tab.run(contrasts, data, selector)).map(look).join("");
}

function setColors(tab, forced, scheme) {
  const features = [
    { name: "forced-colors", value: forced },
    { name: "prefers-color-scheme", value: scheme },
  ];
  return tab.send("Emulation.setEmulatedMedia", { features });
}

test("with forced colors, winter earns no star and the first trip three", async (t) => {
  const tab = await openGame(t);
  await setColors(tab, "active", "light");
  await follow(tab, hops(30));
  assert.equal(await seen(tab, ".ending"), "oooo");
  assert.deepEqual(await tab.texts(".ending h2"), ["Winter came first"]);
  await tab.click(".ending button");
  await follow(tab, feastRoute);
  await tab.press("s");
  assert.equal(await seen(tab, ".ending"), "***o");
  await tab.press("Escape");
  await tab.click("[aria-label=Meadows]");
  assert.equal(await seen(tab, ".choice"), "***o" + "oooo" + "oooo");
});

// Opens the game with him at Dewdrop Bank's door, and this many seeds stored.
async function atTheDoor(t, stored) {
  const tab = await openGame(t);
  const seeds = Array.from({ length: 30 }, (_, seed) => (seed < stored ? "stored" : "on_stem"));
  const gaze = { aim: { heading: -30, push: 85 }, turned_to: "left" };
  const snapshot = { footing: "home", seeds, folds: [], jumps_left: 5, gaze };
  const bookmark = JSON.stringify({ level: "morning", snapshot });
  await tab.run((text) => (localStorage.journey = text), bookmark);
  await reload(tab);
  return tab;
}

for (const [earned, stored] of [7, 8, 12, 16, 22].entries()) {
  test(`in any colors, ${earned} stars look earned wherever they're shown`, async (t) => {
    const tab = await atTheDoor(t, stored);
    const stars = "*".repeat(earned).padEnd(4, "o");
    const expectInAnyColors = async (selector) => {
      for (const forced of ["none", "active"]) {
        for (const scheme of ["light", "dark"]) {
          await setColors(tab, forced, scheme);
          assert.equal(await seen(tab, selector), stars, `forced colors: ${forced}, ${scheme}`);
        }
      }
    };

    await tab.press("s");
    await expectInAnyColors(".ending");
    await tab.press("Escape");
    await tab.click("[aria-label=Meadows]");
    await expectInAnyColors(".choice.morning");
  });
}
