// These steps are shared by the scripts, as site/src/player.tests is by the page tests.
import { openTab, site } from "./chromium.mjs";

// This runs in the page, and gives it frames as fast as it can take them, each worth 50 ms.
function hurryFrames() {
  const drawn = requestAnimationFrame.bind(window);
  const waiting = new Map();
  let [clock, lastId] = [0, 0];
  const channel = new MessageChannel();
  channel.port1.onmessage = () => {
    const due = [...waiting.values()];
    waiting.clear();
    clock += 50;
    for (const callback of due) callback(clock);
  };
  window.cancelAnimationFrame = (id) => waiting.delete(id);
  window.requestAnimationFrame = (callback) => {
    if (waiting.size === 0) channel.port2.postMessage(0);
    waiting.set(++lastId, callback);
    return lastId;
  };
  window.comeToRest = async () => {
    for (let quiet = 0; quiet < 2; ) {
      const before = lastId;
      await new Promise(drawn);
      quiet = lastId === before && waiting.size === 0 ? quiet + 1 : 0;
    }
  };
}

export async function openGame(test, { width = 1280, height = 800, touch = false } = {}) {
  const tab = await openTab(test);
  await tab.send("Page.addScriptToEvaluateOnNewDocument", { source: `(${hurryFrames})()` });
  await tab.send("Emulation.setTouchEmulationEnabled", { enabled: touch });
  await tab.resize(width, height);
  await visit(tab);
  return tab;
}

// Takes steps that load the game's page, and waits for that copy of it.
export async function arrive(tab, steps) {
  const earlier = await tab.run(() => performance.timeOrigin);
  await steps();
  await tab.until((t) => performance.timeOrigin > t && !!document.querySelector("dd"), earlier);

  // Chromium drops input until a page has been painted.
  await tab.until(() => performance.getEntriesByName("first-contentful-paint").length > 0);
}

export const visit = (tab) => arrive(tab, () => tab.send("Page.navigate", { url: site.address }));
export const reload = (tab) => arrive(tab, () => tab.send("Page.reload"));

// Waits until he, the stems and the camera are all still.
export const rest = (tab) => tab.run(() => comeToRest());

// The meadow is named as in site/src/rules/levels.stet.
export async function choose(tab, level) {
  await tab.click("[aria-label=Meadows]");
  await tab.click(`.choice.${level}`);
}

// This pull aims 37° to the right, with a push of 67%.
export async function pullBack(tab, button = "left") {
  await tab.mouse("Pressed", 400, 200, button);
  await tab.mouse("Moved", 340, 280, button);
}

export const letGo = (tab, button = "left") => tab.mouse("Released", 340, 280, button);

export async function aimAt(tab, heading, push) {
  for (const [label, value] of [["Angle", heading], ["Push", push]]) {
    await tab.run((label, value) => {
      const slider = document.querySelector(`[aria-label=${label}]`);
      slider.value = value;
      slider.dispatchEvent(new Event("input", { bubbles: true }));
    }, label, value);
  }
}

export async function follow(tab, route) {
  for (const [heading, push] of route) {
    await aimAt(tab, heading, push);
    await tab.press(" ");
    await rest(tab);
  }
}

// These are the jumps left, and then the seeds on stems, carried, fallen and stored.
export const figures = async (tab) => (await tab.texts("header dd")).join(" ");
export const shownAim = async (tab) => (await tab.texts("footer b")).join(" at ");

export const hops = (count) => Array(count).fill([0, 15]);

// This is `feast_route` in site/src/rules/routes.tests.
export const feastRoute = [
  [15, 100], [20, 100], [20, 100], [25, 100], [20, 85], [5, 70], [40, 100], [25, 100], [0, 100],
  [20, 100], [35, 100], [20, 100],
];
