#!/usr/bin/env node
// Whatever was done before the browser was killed, the page comes back just as it was left: on the
// same web, with the same guideways and the same menu, and with nothing to say.
import assert from "node:assert/strict";
import { setTimeout as sleep } from "node:timers/promises";
import { openPage } from "./lib/page.mjs";

let seed = 1;
function below(count) {
  seed = (seed * 48271) % 2147483647;
  return seed % count;
}

const draw = (page) => page.dragAlong("Draw", below(8));

const actions = {
  draw,
  erase: (page) => page.dragAlong("Erase", below(8)),
  undo: (page) => page.click("Undo"),
  duplicate: (page) => page.pick("Duplicate"),
  rename: (page) => page.rename(`Harbor ${below(1_000_000)}`),
  async begin(page) {
    await page.choose("Blank");
    await draw(page);
  },
  async choose(page) {
    const { designs } = await page.state();
    await page.choose(designs[below(designs.length)]);
  },
  async delete(page) {
    await page.delete();
    await page.choose("Blank");
    await draw(page);
  },
  readyMade: (page) => page.choose("Cobweb"),
};
const names = Object.keys(actions);

// Each kind of action is the last before one crash. Only the last leaves no design open.
let page = await openPage();
await actions.begin(page);
for (const [round, last] of names.entries()) {
  const session = await page.session();
  const done = [...Array.from({ length: 3 }, () => names[below(names.length - 1)]), last];
  const opening = { isDiskSlow: round % 3 === 2, session: round % 2 === 0 ? session : {} };
  console.log(`${done.join(", ")}, a crash, and then ${JSON.stringify(opening)}`);
  for (const name of done) await actions[name](page);
  await sleep(2000);
  const left = await page.state();
  await page.kill();

  page = await openPage(opening);
  assert.deepEqual(await page.state(), { ...left, messages: [] });
}
await page.quit();
