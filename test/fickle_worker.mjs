#!/usr/bin/env node
// Whenever a worker's script stalls, fails or comes late, each turn gets one reply after one wait
// at most. Whenever there is a worker, it does the search, however long that takes.
import assert from "node:assert/strict";
import { describe, test } from "node:test";
import { setTimeout as sleep } from "node:timers/promises";
import { inChromium } from "./support/chromium.mjs";

const saved = { setup: { opponent: "kofi", opening: 0, starter: "clay" }, moves: [] };
const tale = ["Kofi carried 2 from H to G, making 3.", "You carried 2 from A to B, making 3."];

// This runs in the tab. It counts the workers' jobs that are large enough to have a game in them, and
// holds each one back for `searchMs`, as if the search took that long.
function watchSearches() {
  Object.assign(window, { searches: 0, searchMs: 0 });
  const post = Worker.prototype.postMessage;
  Worker.prototype.postMessage = function (...args) {
    if (JSON.stringify(args[0]).length < 1000) return post.apply(this, args);
    searches++;
    document.body.dataset.hasSearched = "";
    setTimeout(() => post.apply(this, args), searchMs);
  };
}

// While the connection is cut, requests for the script hang until it's mended or they're refused.
function withConnection(steps) {
  let outcome = { promise: true };
  const connection = {
    cut() { outcome = Promise.withResolvers(); },
    mend: () => outcome.resolve(true),
    refuse: () => outcome.resolve(false),
  };
  return inChromium(async openTab => {
    const tab = await openTab({ saved, script: `(${watchSearches})()` });
    await tab.waitForTurnAfter(0);
    await steps(tab, connection);
  }, { serveWorker: async script => await outcome.promise && script });
}

async function move(tab) {
  for (const key of "ab") await tab.press(key);
  await tab.waitFor(".story li", 1);
}

// Waits for Kofi's reply, and takes it back.
async function expectReply(tab, withinMs) {
  await tab.waitForTurnAfter(2, withinMs);
  assert.deepEqual(await tab.texts(".telling"), tale);
  await tab.press("u");
  await tab.waitForTurnAfter(0);
}

// A reply takes two seconds to make and show, and the rest allows for a slow machine.
const noWaitMs = 5000;
const oneWaitMs = noWaitMs + 5000;

describe("a connection that comes and goes", { concurrency: 4 }, () => {
  test("only the first move waits, even if the request fails and the next stalls too", () =>
    withConnection(async (tab, connection) => {
      connection.cut();
      await move(tab);
      await expectReply(tab, oneWaitMs);
      await move(tab);
      await expectReply(tab, noWaitMs);
      connection.refuse();
      connection.cut();
      await move(tab);
      await expectReply(tab, noWaitMs);
    }));

  test("a script that comes late is used for the next search, and not for the last", () =>
    withConnection(async (tab, connection) => {
      connection.cut();
      await move(tab);
      await expectReply(tab, oneWaitMs);
      connection.mend();
      await sleep(2000);
      assert.deepEqual([await tab.read("searches"), await tab.texts(".telling")], [0, []]);
      await move(tab);
      await expectReply(tab, noWaitMs);
      assert.equal(await tab.read("searches"), 1);
    }));

  test("taking the move back and making it again doesn't start the wait afresh", () =>
    withConnection(async (tab, connection) => {
      connection.cut();
      await move(tab);
      await sleep(4000);
      await tab.press("u");
      await move(tab);
      await expectReply(tab, noWaitMs);
    }));

  test("the script may stall only when it's needed again, after a search was stopped", () =>
    withConnection(async (tab, connection) => {
      await tab.read("searchMs = 60_000");
      await move(tab);
      await tab.waitFor("[data-has-searched]", 1);
      connection.cut();
      await tab.press("u");
      await move(tab);
      await expectReply(tab, oneWaitMs);
    }));

  test("a search that's merely long stays in the worker", () =>
    withConnection(async tab => {
      await tab.read("searchMs = 10_000");
      await move(tab);
      await sleep(8000);
      assert.deepEqual([await tab.read("searches"), await tab.texts(".pans .worth")], [1, []]);
      await expectReply(tab, oneWaitMs);
    }));
});
