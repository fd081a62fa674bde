#!/usr/bin/env node
// When the browser resets its graphics, every picture comes back as it was, with nothing pressed.
import assert from "node:assert/strict";
import { Browser, serve, until } from "./support/browser.mjs";

// Only a canvas that's on the GPU is lost, so these put it on one that's drawn in software.
const on_the_gpu = [
  "--enable-gpu",
  "--ignore-gpu-blocklist",
  "--use-gl=angle",
  "--use-angle=swiftshader",
  "--enable-unsafe-swiftshader",
  "--enable-gpu-rasterization",
  "--disable-gpu-process-crash-limit",
];

const browser = new Browser(on_the_gpu);
const tab = await browser.open(await serve());

// Reading a canvas's own pixels would move it off the GPU, so this reads a copy. The big picture
// never keeps still, so all that's asked of it is that it isn't blank.
function pictures() {
  return [...document.querySelectorAll("canvas")].map((canvas) => {
    const pen = new OffscreenCanvas(canvas.width, canvas.height).getContext("2d", { willReadFrequently: true });
    pen.drawImage(canvas, 0, 0);
    const pixels = new Int32Array(pen.getImageData(0, 0, canvas.width, canvas.height).data.buffer);
    if (pixels.every((pixel) => pixel === 0)) return "blank";
    return canvas.id === "picture" ? "moving" : pixels.reduce((sum, pixel) => (sum * 31 + pixel) | 0);
  });
}

function count_losses() {
  window.lost = 0;
  for (const canvas of document.querySelectorAll("canvas")) canvas.oncontextlost = () => window.lost++;
}

async function expect_pictures_to_come_back(count) {
  const now = () => tab.run(pictures);
  await until(async () => !(await now()).includes("blank"), () => "A picture was never painted.");
  const before = await now();
  assert.equal(before.length, count);
  await tab.run(count_losses);
  await browser.send("Browser.crashGpuProcess");
  await until(async () => (await tab.run(() => window.lost)) >= count, () => "The reset lost no pictures.");
  await until(async () => `${await now()}` === `${before}`, async () => `Expected ${before}, but got ${await now()}`);
}

// This goes through each kind of screen, so Wren and Soot meet several resets.
await tab.sees("Settle on the sill");
await expect_pictures_to_come_back(4);
await tab.settle_in(42);
await tab.press("Wake", "Who were they?", "Curl up and sleep");
await tab.sees("Spring 1947");
await expect_pictures_to_come_back(3);
await tab.press("Wake");
await tab.sees("Awake, and green");
await expect_pictures_to_come_back(5);
await tab.press("Who were they?", "I know better", "Someone new", "I know better");
await tab.sees("Who was this?");
await expect_pictures_to_come_back(14);
await tab.press("Close");
await tab.skip_to_memoir(42);
for (let reset = 1; reset <= 2; reset++) await expect_pictures_to_come_back(23);
await browser.quit();
