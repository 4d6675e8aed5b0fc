#!/usr/bin/env node
// If the browser won't copy a link, the page shows it to copy by hand. A test's tab always copies.
import assert from "node:assert/strict";
import { openPage } from "./lib/page.mjs";

const saysCopied = () => document.body.textContent.includes("Link copied");

let page = await openPage();
await page.untilOpen("Eddies");
await page.click("Copy link");
await page.until(saysCopied);
const link = await page.run(() => window.copied);
await page.quit();

page = await openPage({ canCopy: false });
await page.untilOpen("Eddies");
await page.click("Copy link");
await page.until(() => document.activeElement.matches("dialog[open] input"));
assert.equal(await page.run(() => document.activeElement.closest("dialog").ariaLabel), "Link to this web");
assert.equal(await page.run(() => document.activeElement.value), link);
assert.equal(await page.run(saysCopied), false);

await page.click("Close");
await page.until(() => document.querySelector("dialog[open]") === null);
await page.quit();
