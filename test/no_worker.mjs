#!/usr/bin/env node
// The page searches just as far by itself, when a worker's script can't be loaded.
import assert from "node:assert/strict";
import { test } from "node:test";
import { carry, inChromium, movesIn } from "./support/chromium.mjs";

async function withNoWorker(setup, moves, steps) {
  let wasRefused = false;
  const serveWorker = () => {
    wasRefused = true;
    return false;
  };
  const saved = { setup: { opening: 0, starter: "clay", ...setup }, moves };
  await inChromium(async openTab => steps(await openTab({ saved })), { serveWorker });
  assert.ok(wasRefused, "the page asked for no script that's named as a worker's");
}

test("Aberewa opens as she would with a worker", () =>
  withNoWorker({ opponent: "aberewa", starter: "ebony" }, [], async tab => {
    await tab.waitForTurnAfter(1);
    assert.deepEqual(await tab.texts(".pans .worth"), ["+0.16", "−1.20"]);
    assert.deepEqual(await tab.texts(".story li"), ["Aberewa carried 1 from D to E, making 2."]);
  }));

// These two games and their figures are those of thinking.tests. No other foresight gives them.
const tellingMoves = [carry(1, 6, 5), carry(1, 3, 2), carry(1, 4, 5), carry(1, 1, 0), carry(1, 6, 5)];
const tellingHint = [carry(1, 6, 7), "bump", "bump", carry(1, 1, 2)];

for (const [opponent, foresight, worths] of [
  ["kofi", 2, ["−0.12", "−1.16"]],
  ["esi", 4, ["+0.04", "−0.36"]],
  ["aberewa", 8, ["+0.48", "−0.28"]],
]) {
  test(`${opponent} looks ${foresight} moves ahead`, () => withNoWorker({ opponent }, tellingMoves, async tab => {
    await tab.waitForTurnAfter(tellingMoves.length + 1);
    assert.deepEqual(await tab.texts(".pans .worth"), worths);
  }));
}

test("a hint looks 8 moves ahead", () => withNoWorker({ opponent: "kofi" }, tellingHint, async tab => {
  await tab.waitForTurnAfter(tellingHint.length);
  await tab.press("w");
  await tab.waitFor(".pans .worth", 2);
  assert.deepEqual(await tab.texts(".pans .worth"), ["+0.48", "−1.28"]);
}));

const gameF = movesIn("2 FG, 1 EG, 2 HG, 2 GF, 1 DE, bump, 3 EC, 2 CD, 1 ED");

test("looking back finds the same marks, and the page gets a turn between searches", () =>
  withNoWorker({ opponent: "friend", opening: 5 }, gameF, async tab => {
    await tab.waitFor(".ending", 1);

    // A timer runs only when a key press could be heard too.
    await tab.read(`setInterval(() => { window.wasFree ||= !!document.querySelector("main:has(.arriving) .mark") })`);
    await tab.press("l");
    await tab.waitFor(".remarks strong", 1);
    await tab.waitFor(".arriving", 0);
    const gaveAway = "Gave the game away";
    assert.deepEqual(await tab.texts(".mark"), [gaveAway, gaveAway, "Missed a sure win", gaveAway, "Slip"]);
    assert.ok(await tab.read("window.wasFree"));
  }));
