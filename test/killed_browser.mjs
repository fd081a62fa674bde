#!/usr/bin/env node
// What was done three seconds before the browser is killed still stands when it's opened again.
import assert from "node:assert/strict";
import { setTimeout as sleep } from "node:timers/promises";
import { Browser, serve } from "./support/browser.mjs";

const address = await serve();
const browser = new Browser();

async function kill_and_reopen() {
  await sleep(3000);
  await browser.kill();
  return browser.open(address);
}

// A new profile shows the title screen too, so this gives a life the time to come back.
async function expect_no_life(tab) {
  await sleep(2000);
  await tab.sees("Settle on the sill");
  assert.doesNotMatch(await tab.text(), /Go back to house/);
}

const musing_in_1952 = ["Who were they?", "1952", "Your hunch: someone new.", "8 wakings left"];

let tab = await browser.open(address);
await tab.settle_in(42);
for (let waking = 1; waking <= 3; waking++) await tab.press("Wake", "Who were they?", "Curl up and sleep");
await tab.press("Wake", "Who were they?", "I know better", "Someone new");
await tab.sees(...musing_in_1952);
tab = await kill_and_reopen();
await tab.sees(...musing_in_1952);

await tab.press("Start over", "Leave");
await expect_no_life(await kill_and_reopen());
await browser.quit();
