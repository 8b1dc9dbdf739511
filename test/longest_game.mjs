#!/usr/bin/env node
// In a real browser, with a real worker, a very long game can be looked back over, or gone back in.
import assert from "node:assert/strict";
import { test } from "node:test";
import { inChromium } from "./support/chromium.mjs";
import { afterMoves, duel } from "./support/duels.mjs";

// This is the longest of 20,000 random games in which both players put off scoring.
const longest = duel("friend", 2, `
  1 BA, 1 DC, bump, 1 GH, 1 EC, 1 FH, bump, bump, 1 FH, bump, 1 CH, 1 CA, 1 CH,
  bump, bump, 1 CH, 1 AH, 1 AH, 2 GH, 2 FE, 2 AB, 1 EH, 3 BC, 4 HE, 1 HE, 1 DE, 1 CE, 1 CE, 1 DC, 2 EF,
  1 BA, 1 HG, 1 AC, 4 FD, 1 CD, 2 GD, 1 CD, 2 CA, 7 DA, 1 GH, 1 FH, 1 AB, 1 CB, 1 ED, 1 AB, 1 DH, 2 DC,
  2 HC, 1 BC, 1 HC, 1 BC, 1 BC, 1 HC, 1 BC, 1 ED, 1 FE, 3 DC, 1 BA, 5 CA, 1 CA, 1 GH, 1 EA, 2 HE, 7 AE`);

test("all 64 moves can be stepped through, and the last is weighed too", () => inChromium(async openTab => {
  const tab = await openTab({ saved: longest });
  await tab.waitFor(".ending", 1);
  await tab.press("l");
  for (let step = 1; step < longest.moves.length; step++) await tab.press("ArrowRight");
  assert.match((await tab.texts(".controls [role=status]"))[0], /^Move 64 of 64\./);
  await tab.waitFor(".arriving", 0);
  assert.equal((await tab.texts(".heavier .worth"))[0], "wins");
}));

test("before the last move, the game can go back 48 moves, to just after its last stroke", () => inChromium(async openTab => {
  const tab = await openTab({ saved: afterMoves(63, longest) });
  await tab.waitForTurnAfter(63);
  const told = await tab.texts(".telling");
  assert.equal((await tab.texts(".back")).length, 48);
  await tab.read(`document.querySelector("[aria-label='Back to move 16']").click()`);
  await tab.waitForTurnAfter(15);
  assert.deepEqual(await tab.texts(".telling"), told.slice(-15));
  assert.deepEqual(await tab.read("JSON.parse(localStorage.duel).moves"), longest.moves.slice(0, 15));
}));
