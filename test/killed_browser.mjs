#!/usr/bin/env node
// What was done three seconds before the browser is killed still stands when it's opened again.
import { Browser, serve } from "./support/browser.mjs";

const address = await serve();
const browser = new Browser();

const musing_in_1952 = ["Who were they?", "1952", "Your hunch: someone new.", "8 wakings left"];

let tab = await browser.open(address);
await tab.settle_in(42);
for (let waking = 1; waking <= 3; waking++) await tab.press("Wake", "Who were they?", "Curl up and sleep");
await tab.press("Wake", "Who were they?", "I know better", "Someone new");
await tab.sees(...musing_in_1952);
tab = await browser.kill_and_open(address);
await tab.sees(...musing_in_1952);

await tab.press("Start over", "Leave");
tab = await browser.kill_and_open(address);
await tab.has_no_life();
await browser.quit();
