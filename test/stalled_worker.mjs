#!/usr/bin/env node
// The page doesn't wait long for a worker's script whose request is left unanswered.
import assert from "node:assert/strict";
import { describe, test } from "node:test";
import { setTimeout as sleep } from "node:timers/promises";
import { inChromium, movesIn } from "./support/chromium.mjs";

const againstKofi = { setup: { opponent: "kofi", opening: 0, starter: "clay" }, moves: [] };
const gameN = { setup: { opponent: "friend", opening: 5, starter: "clay" }, moves: [] };
const gameF = { ...gameN, moves: movesIn("2 FG, 1 EG, 2 HG, 2 GF, 1 DE, bump, 3 EC, 2 CD, 1 ED") };

// Leaves each request for the worker's script unanswered, until `steps` calls its second argument.
async function withStalledWorker(saved, steps) {
  const { promise: answered, resolve: answer } = Promise.withResolvers();
  let wasAsked = false;
  const serveWorker = async script => {
    wasAsked = true;
    await answered;
    return script;
  };
  await inChromium(async openTab => {
    const tab = await openTab({ saved });
    await tab.waitFor(".controls", 1);
    await steps(tab, answer);
  }, { serveWorker });
  assert.ok(wasAsked, "the page asked for no script that's named as a worker's");
}

describe("on a dead connection", { concurrency: 3 }, () => {
  test("Kofi replies, and only once though the script comes later", () =>
    withStalledWorker(againstKofi, async (tab, answer) => {
      const tale = ["Kofi carried 2 from H to G, making 3.", "You carried 2 from A to B, making 3."];
      for (const key of "ab") await tab.press(key);
      await tab.waitForTurnAfter(2, 10_000);
      assert.deepEqual(await tab.texts(".telling"), tale);
      answer();
      await sleep(10_000);
      assert.deepEqual(await tab.texts(".telling"), tale);
    }));

  test("a hint comes", () => withStalledWorker(gameN, async tab => {
    await tab.press("w");
    await tab.waitFor(".pans .worth", 2, 10_000);
    assert.deepEqual(await tab.texts(".pans .worth"), ["+0.16", "−1.20"]);
  }));

  test("all the marks come after one wait", () => withStalledWorker(gameF, async tab => {
    await tab.press("l");
    await tab.waitFor(".mark", 5, 15_000);
    const gaveAway = "Gave the game away";
    assert.deepEqual(await tab.texts(".mark"), [gaveAway, gaveAway, "Missed a sure win", gaveAway, "Slip"]);
  }));
});
