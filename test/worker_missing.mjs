#!/usr/bin/env node
// The page searches just as far by itself, when a worker's script can't be loaded.
import assert from "node:assert/strict";
import { test } from "node:test";
import { against, duel, narrowWin, narrowWinMarks } from "./support/duels.mjs";
import { withWorkerScript } from "./support/worker.mjs";

const withNoWorker = (saved, steps) => withWorkerScript("missing", { saved }, steps);

test("Aberewa opens as she would with a worker", () =>
  withNoWorker(duel("aberewa", 0, "", "ebony"), async tab => {
    await tab.waitForTurnAfter(1);
    assert.deepEqual(await tab.texts(".pans .worth"), ["+0.16", "−1.20"]);
    assert.deepEqual(await tab.texts(".story li"), ["Aberewa carried 1 from D to E, making 2."]);
  }));

// These two games and their figures are those of thinking.tests. No other foresight gives them.
const tellingReply = duel("kofi", 0, "1 GF, 1 DC, 1 EF, 1 BA, 1 GF");
const tellingHint = duel("kofi", 0, "1 GH, bump, bump, 1 BC");

for (const [opponent, foresight, worths] of [
  ["kofi", 2, ["−0.12", "−1.16"]],
  ["esi", 4, ["+0.04", "−0.36"]],
  ["aberewa", 8, ["+0.48", "−0.28"]],
]) {
  test(`${opponent} looks ${foresight} moves ahead`, () => withNoWorker(against(opponent, tellingReply), async tab => {
    await tab.waitForTurnAfter(tellingReply.moves.length + 1);
    assert.deepEqual(await tab.texts(".pans .worth"), worths);
  }));
}

test("a hint looks 8 moves ahead", () => withNoWorker(tellingHint, async tab => {
  await tab.waitForTurnAfter(tellingHint.moves.length);
  await tab.press("w");
  await tab.waitFor(".pans .worth", 2);
  assert.deepEqual(await tab.texts(".pans .worth"), ["+0.48", "−1.28"]);
}));

test("looking back finds the same marks, and the page gets a turn between searches", () =>
  withNoWorker(narrowWin, async tab => {
    await tab.waitFor(".ending", 1);

    // A timer runs only when a key press could be heard too.
    await tab.read(`setInterval(() => { window.wasFree ||= !!document.querySelector("main:has(.arriving) .mark") })`);
    await tab.press("l");
    await tab.waitFor(".remarks strong", 1);
    await tab.waitFor(".arriving", 0);
    assert.deepEqual(await tab.texts(".mark"), narrowWinMarks);
    assert.ok(await tab.read("window.wasFree"));
  }));
