#!/usr/bin/env node
// Back can wake a copy of the page that the browser had put to sleep.
import assert from "node:assert/strict";
import test from "node:test";
import { site } from "./support/chromium.mjs";
import { figures, follow, openGame, reload, shownAim } from "./support/player.mjs";

async function leave(tab) {
  await tab.send("Page.navigate", { url: `${site.address}/elsewhere` });
  await tab.until(() => location.pathname === "/elsewhere" && document.readyState === "complete");
}

async function go(tab, steps) {
  const { currentIndex, entries } = await tab.send("Page.getNavigationHistory");
  await tab.send("Page.navigateToHistoryEntry", { entryId: entries[currentIndex + steps].id });
}

test("Back wakes the page as it was left, and it plays on if nothing has changed", async (t) => {
  const tab = await openGame(t);
  await follow(tab, [[30, 88]]);
  await leave(tab);
  const requests = site.requests;
  await go(tab, -1);
  await tab.until(() => location.pathname === "/");
  assert.equal(await figures(tab), "29 27 3/16 0 0");
  await tab.press("ArrowLeft");
  assert.equal(await shownAim(tab), "28° right at 88%");
  assert.equal(site.requests, requests);
  await reload(tab);
  assert.equal(await shownAim(tab), "28° right at 88%");
});
