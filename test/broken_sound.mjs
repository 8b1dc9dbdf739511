#!/usr/bin/env node
// A failure of sound never stops or changes a game.
import assert from "node:assert/strict";
import { test } from "node:test";
import { inChromium } from "./support/chromium.mjs";
import { duel, kofiAtStart } from "./support/duels.mjs";

test("Kofi replies in a browser whose audio throws as it starts", () => inChromium(async openTab => {
  const script = `window.AudioContext = function () { window.hasThrown = true; throw new Error("no audio"); }`;
  const tab = await openTab({ saved: kofiAtStart, script });
  await tab.waitForTurnAfter(0);
  for (const key of "ab") await tab.press(key);
  await tab.waitForTurnAfter(2);
  assert.ok(await tab.read("window.hasThrown"));
  assert.match((await tab.texts(".telling")).join(" "), /^Kofi .* You carried 2 from A to B, making 3\.$/);
  assert.match((await tab.texts(".controls [role=status]"))[0], /^Your turn\./);
}));

// This runs in the tab. It notes each use of a constructor, method or property that sound might
// need, and has the one that's named throw.
function watchAudio(broken) {
  window.audioUses = [];
  const watched = (name, real) => {
    const trap = use => (...args) => {
      audioUses.push(name);
      if (name === broken) throw new Error(`${name} is broken`);
      return use(...args);
    };
    return new Proxy(real, { apply: trap(Reflect.apply), construct: trap(Reflect.construct) });
  };

  for (const type of Object.getOwnPropertyNames(window).filter(name => /Audio|.Node$|UserActivation/.test(name))) {
    const { prototype } = window[type];
    for (const [name, member] of Object.entries(Object.getOwnPropertyDescriptors(prototype))) {
      const part = member.get ? "get" : "value";
      if (name === "constructor" || typeof member[part] !== "function") continue;
      Object.defineProperty(prototype, name, { [part]: watched(`${type}.${name}`, member[part]) });
    }
    window[type] = watched(type, window[type]);
  }
}

// Clay wedges a tower, and Ebony's stroke scores it. That has a knock, a thump, a chime and a clatter.
async function playEverySound(openTab, script) {
  const tab = await openTab({ saved: duel("friend", 0, "2 AB, 1 DE"), script });
  await tab.waitForTurnAfter(2);
  for (const key of ["b", "ArrowUp", "c"]) await tab.press(key);
  await tab.waitForTurnAfter(3);
  await tab.press("s");
  await tab.waitForTurnAfter(4);
  const game = await tab.read("({ screen: document.documentElement.innerText, saved: localStorage.duel })");
  const uses = await tab.read("window.audioUses");
  await tab.close();
  return { game, uses };
}

test("whichever part of the sound fails, the game is the same", { concurrency: 4 }, t => inChromium(async openTab => {
  const breaking = name => `(${watchAudio})(${JSON.stringify(name)})`;
  const count = (uses, name) => uses.filter(use => use === name).length;
  const working = await playEverySound(openTab, breaking(null));
  assert.match(working.game.screen, /Ebony bumped the sky up to 6\. Clay scored on C!/);
  assert.equal(count(working.uses, "AudioScheduledSourceNode.start"), 1 + 2 + 4 + 4);

  await Promise.all([...new Set(working.uses)].map(name => t.test(`${name} throws`, async () => {
    const { game, uses } = await playEverySound(openTab, breaking(name));
    assert.ok(uses.includes(name));
    assert.deepEqual(game, working.game);
    // Each one holds on to the sound device, so a failed note mustn't lead to another.
    if (name !== "AudioContext") assert.ok(count(uses, "AudioContext") <= 1);
  })));

  await Promise.all(["window.AudioContext", "Navigator.prototype.userActivation"].map(name =>
    t.test(`${name} is missing`, async () => {
      assert.deepEqual((await playEverySound(openTab, `delete ${name}`)).game, working.game);
    })));
}));
