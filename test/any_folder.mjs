#!/usr/bin/env node
// The site works wherever it's served, invitation and link included. A page test can only load it
// from the top.
import assert from "node:assert/strict";
import { Browser, serve } from "./support/browser.mjs";

function link_and_fit() {
  const link = document.querySelector(".address");
  const { left, right } = link.getBoundingClientRect();
  const overflows = (element) => element.scrollWidth > element.clientWidth;
  const fits = left >= 0 && right <= 390 && !overflows(link) && !overflows(document.documentElement);
  return { link: link.textContent, fits };
}

const browser = new Browser();
for (const [folder, file] of [
  ["/", ""],
  ["/games/moss/", ""],
  ["/moss/", "index.html"],
  [`/games/${"themossonthesill".repeat(6)}/`, "index.html"],
  ["/my%20games/", ""],
  ["//", ""],
]) {
  const address = (await serve(folder)) + file;
  const tab = await browser.open(`${address}?house=42`);
  await tab.sees("You've been invited to house 42.");
  assert.equal(await tab.run(() => document.querySelector("input").value), "42");
  await tab.press("Settle on the sill");
  await tab.sees("Spring 1946", "12 wakings left");
  assert.equal(await tab.run(() => location.href), address);

  await tab.visit(`${address}?from=mail#top`);
  await tab.skip_to_memoir(42);
  await tab.send("Emulation.setDeviceMetricsOverride", { width: 390, height: 800, deviceScaleFactor: 1, mobile: false });
  assert.deepEqual(await tab.run(link_and_fit), { link: `${address}?house=42`, fits: true });
  await tab.send("Page.close");
}

await browser.quit();
