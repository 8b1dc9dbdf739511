// Opens the page on a server that can withhold the worker's script.
import assert from "node:assert/strict";
import { inChromium } from "./chromium.mjs";

// The script is "served", "missing" or "stalled". While it's stalled, each request for it hangs until
// it's served or missing. `steps` is given the tab, and a function that changes the script's state.
export async function withWorkerScript(firstState, tabOptions, steps) {
  let isServed, endStall, wasAsked = false;
  function setScript(state) {
    if (state === "stalled") {
      ({ promise: isServed, resolve: endStall } = Promise.withResolvers());
    } else {
      isServed = state === "served";
      endStall?.(isServed);
    }
  }

  function servesWorker() {
    wasAsked = true;
    return isServed;
  }

  setScript(firstState);
  await inChromium(async openTab => {
    const tab = await openTab(tabOptions);
    await tab.waitFor(".controls", 1);
    await steps(tab, setScript);
  }, { servesWorker });
  assert.ok(wasAsked, "the page asked for no script that's named as a worker's");
}
