#!/usr/bin/env node
// After the browser is killed, a design opens with its latest strokes, and goes on under its name.
import assert from "node:assert/strict";
import { setTimeout as sleep } from "node:timers/promises";
import { openPage } from "./lib/page.mjs";

// A link has 11 bytes besides its name, and 20 for each guideway.
function guidewaysIn({ link, web }) {
  return (Buffer.from(link, "base64url").length - 11 - web.length) / 20;
}

let page = await openPage();
await page.choose("Blank");
await page.dragAlong("Draw", 0);
await page.rename("Harbor");
await page.quit();

page = await openPage();
for (let row = 1; row <= 6; row++) {
  await page.dragAlong("Draw", row);
  await sleep(row < 6 ? 3000 : 10_000);
}
const before = await page.state();
assert.equal(guidewaysIn(before), 7);
await page.kill();

page = await openPage();
assert.deepEqual(await page.state(), before);
await page.dragAlong("Draw", 7);
const after = await page.state();
assert.deepEqual(after, { web: "Harbor", link: after.link, designs: ["Harbor"], messages: [] });
assert.equal(guidewaysIn(after), 8);
await page.quit();
