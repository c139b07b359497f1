#!/usr/bin/env node
// Back can wake a copy of the page that the browser had put to sleep.
import assert from "node:assert/strict";
import test from "node:test";
import { setTimeout as sleep } from "node:timers/promises";
import { site, until } from "./support/chromium.mjs";
import {
  arrive, choose, figures, feastRoute, follow, letGo, openGame, pullBack, reload, rest, shownAim,
  visit,
} from "./support/player.mjs";

async function leave(tab) {
  await tab.send("Page.navigate", { url: `${site.address}/elsewhere` });
  await tab.until(() => location.pathname === "/elsewhere" && document.readyState === "complete");
}

async function go(tab, steps) {
  const { currentIndex, entries } = await tab.send("Page.getNavigationHistory");
  await tab.send("Page.navigateToHistoryEntry", { entryId: entries[currentIndex + steps].id });
}

test("Back wakes the page as it was left, and it plays on if nothing has changed", async (t) => {
  const tab = await openGame(t);
  await follow(tab, [[30, 88]]);
  await leave(tab);
  const requests = site.requests;
  await go(tab, -1);
  await tab.until(() => location.pathname === "/");
  assert.equal(await figures(tab), "29 27 3/16 0 0");
  await tab.press("ArrowLeft");
  assert.equal(await shownAim(tab), "28° right at 88%");
  assert.equal(site.requests, requests);
  await reload(tab);
  assert.equal(await shownAim(tab), "28° right at 88%");
});

async function leapInPuddleHollow(tab) {
  await choose(tab, "evening");
  await tab.click("[role=alertdialog] button:not(.primary)");
  await tab.until(() => document.activeElement.id === "pad");
  await follow(tab, [[25, 95]]);
}

async function backToOldCopy(tab, pages) {
  const requests = site.requests;
  await go(tab, -pages);
  await until("the page is asked for again", () => site.requests > requests);
}

// Goes back to a copy that's out of date, and takes these steps before the next can arrive.
async function backAndBeforeArrival(tab, pages, steps) {
  await arrive(tab, async () => {
    const reply = Promise.withResolvers();
    site.delay = reply.promise;
    try {
      await backToOldCopy(tab, pages);
      await steps();
      await sleep(200);
    } finally {
      reply.resolve();
    }
  });
}

// Chromium answers nothing about a page that's reloading, so the page notes what it shows.
function noteWhatShows() {
  const note = () => {
    const buttons = document.querySelectorAll("button").length;
    (window.shown ??= []).push([buttons, document.body.innerText.trim()]);
    sessionStorage.shown = JSON.stringify(shown);
  };
  addEventListener("pageshow", () => setInterval(note, 100));
}

test("until the page arrives, a copy that was left behind shows just one line", async (t) => {
  const tab = await openGame(t);
  await follow(tab, [[30, 88]]);
  await tab.run(noteWhatShows);
  await leave(tab);
  await visit(tab);
  await follow(tab, [[55, 60]]);
  await backAndBeforeArrival(tab, 2, () => sleep(2000));
  const shown = JSON.parse(await tab.run(() => sessionStorage.shown));
  const line = "Catching up with your game… If it doesn't come, reload.";
  assert.deepEqual(shown, shown.map(() => [0, line]));
  assert.equal(await figures(tab), "28 27 3/16 0 0");
  assert.deepEqual(await tab.texts("footer p"), ["Welcome back. You can cross from here."]);
});

async function pull(tab) {
  await pullBack(tab);
  await letGo(tab);
}

for (const [name, route, press] of [
  ["the left arrow", [[30, 88]], (tab) => tab.press("ArrowLeft")],
  ["Space", [[30, 88]], (tab) => tab.press(" ")],
  ["a pull", [[30, 88]], pull],
  ["S", feastRoute, (tab) => tab.press("s")],
]) {
  test(`after Back, ${name} doesn't bring back a journey that was given up`, async (t) => {
    const tab = await openGame(t);
    await follow(tab, route);
    await leave(tab);
    await visit(tab);
    await leapInPuddleHollow(tab);
    await backAndBeforeArrival(tab, 2, () => press(tab));
    for (const next of [rest, reload]) {
      await next(tab);
      assert.match((await tab.texts("hgroup p"))[0], /^Puddle Hollow/);
      assert.equal(await figures(tab), "29 23 2/16 0 0");
      assert.equal(await shownAim(tab), "25° right at 95%");
    }

    await tab.click("[aria-label=Meadows]");
    assert.equal((await tab.texts(".best")).length, 3);
    assert.deepEqual(await tab.texts(".best small"), []);
  });
}

// Everything that can be pressed is, and each press would be kept if it counted.
async function pressEverything(tab, buttons) {
  for (const key of ["ArrowLeft", "d", "c", "s", "Escape", " ", "Enter"]) await tab.press(key);
  await pull(tab);
  for (const button of buttons) await tab.clickAt(button);
}

// These are the states in which the older copy can be left.
const partings = {
  "on a bridge": (tab) => follow(tab, [[30, 88], [55, 60]]),
  "at the door": (tab) => follow(tab, feastRoute),
  "with a pull held": async (tab) => {
    await follow(tab, [[30, 88]]);
    await pullBack(tab);
  },
  "with the question open": async (tab) => {
    await follow(tab, [[30, 88]]);
    await choose(tab, "night");
  },
};

const kept = (tab) => tab.run(() => ({ ...localStorage }));

for (const [parting, prepare] of Object.entries(partings)) {
  for (const wakings of [1, 2]) {
    test(`a copy left ${parting} changes nothing kept, on waking ${wakings}`, async (t) => {
      const tab = await openGame(t);
      await prepare(tab);
      const buttons = await tab.boxes("button");
      await leave(tab);
      await visit(tab);
      await leapInPuddleHollow(tab);
      const before = await kept(tab);
      await backAndBeforeArrival(tab, 2, async () => {
        // Leaving again calls off the reload, and the same copy is then woken once more.
        if (wakings === 2) {
          await go(tab, 1);
          await tab.until(() => location.pathname === "/elsewhere");
          await backToOldCopy(tab, 1);
        }

        await pressEverything(tab, buttons.reverse());
      });
      assert.deepEqual(await kept(tab), before);
      assert.equal(await figures(tab), "29 23 2/16 0 0");
    });
  }
}
