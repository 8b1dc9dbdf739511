#!/usr/bin/env node
// A failure of sound never stops or changes a game.
import assert from "node:assert/strict";
import { test } from "node:test";
import { inChromium } from "./support/chromium.mjs";

const setup = { opponent: "kofi", opening: 0, starter: "clay" };

test("Kofi replies in a browser whose audio throws as it starts", () => inChromium(async openTab => {
  const script = `window.AudioContext = function () { window.hasThrown = true; throw new Error("no audio"); }`;
  const tab = await openTab({ saved: { setup, moves: [] }, script });
  await tab.waitForTurnAfter(0);
  for (const key of "ab") await tab.press(key);
  await tab.waitForTurnAfter(2);
  assert.ok(await tab.read("window.hasThrown"));
  assert.match((await tab.texts(".story li")).join(" "), /^Kofi .* You carried 2 from A to B, making 3\.$/);
  assert.match((await tab.texts(".controls [role=status]"))[0], /^Your turn\./);
}));
