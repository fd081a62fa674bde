#!/usr/bin/env node
// A life that an older version saved is taken over, and once it's left it never returns. After a
// kill the older save is back on disk, and the page sees it a moment before it sees the newer one.
import { Browser, serve } from "./support/browser.mjs";

const address = await serve();
const older_text =
  '{"progress":{"house":42,"answers":[true,true,true,true],"step":"musing","hunches":[[6,"someone_new"]]},"lives_begun":1}';

function store(text, is_full) {
  localStorage.clear();
  localStorage.moss = text;
  for (let size = 1 << 22, key = 0; is_full && size >= 1; ) {
    try {
      localStorage.setItem(key++, "x".repeat(size));
    } catch {
      size >>= 1;
    }
  }
}

async function open_with_older_save(is_full = false) {
  const browser = new Browser();
  await (await browser.open(address)).run(store, older_text, is_full);
  await browser.quit();
  const tab = await browser.open(address);
  await tab.sees("Who were they?", "1952", "Your hunch: someone new.", "8 wakings left");
  return [browser, tab];
}

let [browser, tab] = await open_with_older_save();
await tab.press("Start over", "Leave");
tab = await browser.kill_and_open(address);
await tab.has_no_life();
await tab.settle_in(7);
await tab.press("Wake");
tab = await browser.kill_and_open(address);
await tab.sees("Spring 1946", "That's moss, Edith.", "11 wakings left");
await browser.quit();

[browser, tab] = await open_with_older_save(true);
await tab.press("Start over", "Leave");
await tab.sees("Settle on the sill");
await tab.reload();
await tab.has_no_life();
await browser.quit();
