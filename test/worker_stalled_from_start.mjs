#!/usr/bin/env node
// A reply, a hint and the marks each come soon, when the worker's script is stalled from the start.
import assert from "node:assert/strict";
import { describe, test } from "node:test";
import { setTimeout as sleep } from "node:timers/promises";
import { firstExchange, friendsAtStart, kofiAtStart, narrowWin, narrowWinMarks } from "./support/duels.mjs";
import { withWorkerScript } from "./support/worker.mjs";

const withStalledWorker = (saved, steps) => withWorkerScript("stalled", { saved }, steps);

describe("on a dead connection", { concurrency: 3 }, () => {
  test("Kofi replies, and only once though the script comes later", () =>
    withStalledWorker(kofiAtStart, async (tab, setScript) => {
      for (const key of "ab") await tab.press(key);
      await tab.waitForTurnAfter(2, 10_000);
      assert.deepEqual(await tab.texts(".telling"), firstExchange);
      setScript("served");
      await sleep(10_000);
      assert.deepEqual(await tab.texts(".telling"), firstExchange);
    }));

  test("a hint comes", () => withStalledWorker(friendsAtStart, async tab => {
    await tab.press("w");
    await tab.waitFor(".pans .worth", 2, 10_000);
    assert.deepEqual(await tab.texts(".pans .worth"), ["+0.16", "−1.20"]);
  }));

  test("all the marks come after one wait", () => withStalledWorker(narrowWin, async tab => {
    await tab.press("l");
    await tab.waitFor(".mark", 5, 15_000);
    assert.deepEqual(await tab.texts(".mark"), narrowWinMarks);
  }));
});
