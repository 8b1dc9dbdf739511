#!/usr/bin/env node
// With the browser's font at up to 24, every button holds its words and lies within the window.
import assert from "node:assert/strict";
import { test } from "node:test";
import { inChromium } from "./support/chromium.mjs";
import { against, duel, friendsMidway, kofisWin, narrowWin } from "./support/duels.mjs";

// This runs in the tab, and lists what's wrong with the layout of the page, or of its open dialog.
function findFaults() {
  for (const animation of document.getAnimations()) animation.finish();
  const root = document.querySelector("dialog") ?? document.querySelector("main");
  const all = selector => [...root.querySelectorAll(selector)].filter(found => found.checkVisibility());
  const box = found => found.getBoundingClientRect();
  const name = found => `"${found.ariaLabel ?? found.textContent}"`;
  const isAcross = (inner, outer) => inner.left > outer.left - 0.5 && inner.right < outer.right + 0.5;
  const isInside = (inner, outer) =>
    isAcross(inner, outer) && inner.top > outer.top - 0.5 && inner.bottom < outer.bottom + 0.5;
  const overlap = (a, b) =>
    Math.min(a.right, b.right) - Math.max(a.left, b.left) > 0.5 &&
    Math.min(a.bottom, b.bottom) - Math.max(a.top, b.top) > 0.5;

  function* contents(parent) {
    for (const child of parent.childNodes) {
      if (child.nodeName === "svg") yield box(child);
      else if (child.nodeType !== Node.TEXT_NODE) yield* contents(child);
      else {
        const range = new Range();
        range.selectNode(child);
        yield* range.getClientRects();
      }
    }
  }

  const faults = [];
  const page = document.documentElement;
  for (const part of [page, root, ...all(".panel, .moves")]) {
    if (part.scrollWidth > part.clientWidth) faults.push(`${part.className || "the page"} scrolls sideways`);
  }

  for (const part of all("button, label, summary, .player")) {
    if (![...contents(part)].every(inner => isInside(inner, box(part)))) faults.push(`${name(part)} spills`);
    if (!isAcross(box(part), box(page))) faults.push(`${name(part)} is past the window's edge`);
    if (!isAcross(box(part), box(part.closest("dialog, .panel, .stage")))) faults.push(`${name(part)} is cut off`);
  }

  // The stage hides whatever doesn't fit in it.
  for (const part of all(".choice, .controls p, .ending")) {
    if (!isInside(box(part), box(part.closest(".stage")))) faults.push(`${name(part)} is cut off`);
  }

  const parts = all(".choice, .controls p, .player, .ending, .tools button, dialog :is(button, label, h2)");
  for (const [index, part] of parts.entries()) {
    for (const other of parts.slice(0, index)) {
      if (overlap(box(part), box(other))) faults.push(`${name(part)} covers ${name(other)}`);
    }
  }

  for (const card of all(".player")) {
    if (all(".mortar, .sky-label").some(part => overlap(box(card), box(part)))) faults.push(`${name(card)} covers the yard`);
  }

  if (all(".mortar").some(mortar => box(mortar).width < 13)) faults.push("the yard is too small to make out");
  return faults;
}

async function faultsAt(tab, sizes) {
  const faults = [];
  for (const [width, height] of sizes) {
    await tab.resize(width, height);
    faults.push(...(await tab.read(`(${findFaults})()`)).map(fault => `${width}x${height}: ${fault}`));
  }

  return faults;
}

test("both forecasts for a held load are whole, and at full size", () => inChromium(async openTab => {
  for (const fontSize of [20, 24]) {
    const tab = await openTab({ saved: friendsMidway, fontSize });
    await tab.waitForTurnAfter(5);
    await tab.press("f");
    assert.deepEqual(await tab.texts(".set-down"), ["Onto E\nWins the game", "Onto G\nToo few to beat the old height"]);
    assert.deepEqual(await faultsAt(tab, [[320, 568], [360, 740], [390, 750], [667, 375], [1280, 800]]), []);
    const drawnSize = await tab.read(`parseFloat(getComputedStyle(document.querySelector(".set-down small")).fontSize)`);
    assert.equal(drawnSize.toFixed(2), (0.78 * fontSize).toFixed(2));
  }
}));

// Aberewa's name makes the longest forecasts, and hers are the longest buttons after a game.
const wordy = duel("aberewa", 0, "2 AB, 2 FE, 1 GH, 1 DC, bump, 3 EH");
const won = against("esi", narrowWin);
const lost = against("aberewa", kofisWin);

// Each has a game, the keys that bring it up, and something that shows once it's there.
const screens = {
  "a turn with a hint": [wordy, ["w"], ".weigh small"],
  "a load with one way to go": [wordy, ["b", "ArrowUp", "ArrowUp"], ".to-right small"],
  "a load with two": [duel("aberewa", 0, "1 GF, 1 DE"), ["f", "ArrowUp"], ".to-right small"],
  "a load that's too few": [friendsMidway, ["f"], ".to-right small"],
  "the highest sky": [duel("aberewa", 0, "bump, bump, bump, bump, bump, bump"), ["c"], ".to-right small"],
  "a win": [won, [], ".ending"],
  "a loss": [lost, [], ".ending"],
  "looking back": [won, ["l", "ArrowRight", "ArrowRight"], ".remarks:not(:has(.arriving)) strong"],
  "How to play": [friendsMidway, ["?"], "dialog"],
  "New game": [wordy, ["n"], "dialog"],
};

// These include both sides of each width and height at which the layout changes.
const sizes = [320, 360, 390, 430, 479, 480, 568, 620, 621, 667, 800, 960, 961, 1280]
  .flatMap(width => [320, 375, 500, 501, 800].map(height => [width, height]));

const browsers = [
  { fontSize: 16 }, { fontSize: 20 }, { fontSize: 24 },
  { fontSize: 16, isPhone: true }, { fontSize: 24, isPhone: true },
];

test("every screen holds its words, at every size", { concurrency: 3 }, t => inChromium(openTab =>
  Promise.all(browsers.flatMap(browser => Object.entries(screens).map(([title, [saved, keys, sign]]) =>
    t.test(`${title}, with ${JSON.stringify(browser)}`, async () => {
      const tab = await openTab({ saved, ...browser });
      await tab.waitFor(".story li", saved.moves.length);
      for (const key of keys) await tab.press(key);
      await tab.waitFor(sign, 1);
      const faults = await faultsAt(tab, sizes);
      await tab.close();
      assert.deepEqual(faults, []);
    }))))));
