#!/usr/bin/env node
// Whenever a worker's script stalls, fails or comes late, each turn gets one reply after one wait
// at most. Whenever there is a worker, it does the search, however long that takes.
import assert from "node:assert/strict";
import { describe, test } from "node:test";
import { setTimeout as sleep } from "node:timers/promises";
import { firstExchange, kofiAtStart } from "./support/duels.mjs";
import { withWorkerScript } from "./support/worker.mjs";

// This runs in the tab. It counts the workers' jobs that are large enough to have a game in them, and
// holds each one back for `searchMs`, as if the search took that long.
function watchSearches() {
  Object.assign(window, { searches: 0, searchMs: 0 });
  const post = Worker.prototype.postMessage;
  Worker.prototype.postMessage = function (...args) {
    if (JSON.stringify(args[0]).length < 1000) return post.apply(this, args);
    searches++;
    document.body.dataset.hasSearched = "";
    setTimeout(() => post.apply(this, args), searchMs);
  };
}

// Each test begins on the person's first turn against Kofi, before the script has been asked for.
const fromFirstTurn = steps =>
  withWorkerScript("served", { saved: kofiAtStart, script: `(${watchSearches})()` }, async (tab, setScript) => {
    await tab.waitForTurnAfter(0);
    await steps(tab, setScript);
  });

async function move(tab) {
  for (const key of "ab") await tab.press(key);
  await tab.waitFor(".story li", 1);
}

// Waits for Kofi's reply, and takes it back.
async function expectReply(tab, withinMs) {
  await tab.waitForTurnAfter(2, withinMs);
  assert.deepEqual(await tab.texts(".telling"), firstExchange);
  await tab.press("u");
  await tab.waitForTurnAfter(0);
}

// A reply takes two seconds to make and show, and the rest allows for a slow machine.
const noWaitMs = 5000;
const oneWaitMs = noWaitMs + 5000;

describe("a connection that comes and goes", { concurrency: 4 }, () => {
  test("only the first move waits, even if the request fails and the next stalls too", () =>
    fromFirstTurn(async (tab, setScript) => {
      setScript("stalled");
      await move(tab);
      await expectReply(tab, oneWaitMs);
      await move(tab);
      await expectReply(tab, noWaitMs);
      setScript("missing");
      setScript("stalled");
      await move(tab);
      await expectReply(tab, noWaitMs);
    }));

  test("a script that comes late is used for the next search, and not for the last", () =>
    fromFirstTurn(async (tab, setScript) => {
      setScript("stalled");
      await move(tab);
      await expectReply(tab, oneWaitMs);
      setScript("served");
      await sleep(2000);
      assert.deepEqual([await tab.read("searches"), await tab.texts(".telling")], [0, []]);
      await move(tab);
      await expectReply(tab, noWaitMs);
      assert.equal(await tab.read("searches"), 1);
    }));

  test("taking the move back and making it again doesn't start the wait afresh", () =>
    fromFirstTurn(async (tab, setScript) => {
      setScript("stalled");
      await move(tab);
      await sleep(4000);
      await tab.press("u");
      await move(tab);
      await expectReply(tab, noWaitMs);
    }));

  test("the script may stall only when it's needed again, after a search was stopped", () =>
    fromFirstTurn(async (tab, setScript) => {
      await tab.read("searchMs = 60_000");
      await move(tab);
      await tab.waitFor("[data-has-searched]", 1);
      setScript("stalled");
      await tab.press("u");
      await move(tab);
      await expectReply(tab, oneWaitMs);
    }));

  test("a search that's merely long stays in the worker", () =>
    fromFirstTurn(async tab => {
      await tab.read("searchMs = 10_000");
      await move(tab);
      await sleep(8000);
      assert.deepEqual([await tab.read("searches"), await tab.texts(".pans .worth")], [1, []]);
      await expectReply(tab, oneWaitMs);
    }));
});
