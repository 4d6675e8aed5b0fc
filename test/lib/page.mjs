// Works the page as a person would. There's no GPU, so a cell is always 1.5 pixels.
import { setTimeout as sleep } from "node:timers/promises";
import { startBrowser } from "./chromium.mjs";

// `window.copied` is the last link that the page asked to copy.
function catchLinks(canCopy) {
  navigator.clipboard.writeText = async (text) => {
    window.copied = text;
    if (!canCopy) throw new DOMException("Write permission denied.", "NotAllowedError");
  };
}

// Each database takes a second longer to open.
function slowDisk() {
  const open = indexedDB.open.bind(indexedDB);
  indexedDB.open = (...values) => {
    const request = open(...values);
    request.addEventListener("success", (event) => {
      event.stopImmediatePropagation();
      setTimeout(() => request.dispatchEvent(new Event("success")), 1000);
    }, { once: true });
    return request;
  };
}

// A browser that restores its tabs gives each the `session` storage that had reached the disk.
export async function openPage({ isDiskSlow = false, session = {}, canCopy = true } = {}) {
  const browser = await startBrowser(`
    (${catchLinks})(${canCopy});
    if (${isDiskSlow}) (${slowDisk})();
    Object.assign(sessionStorage, ${JSON.stringify(session)});
  `);
  const { run, send } = browser;

  async function until(condition, ...values) {
    const deadline = Date.now() + 30_000;
    for (; Date.now() < deadline; await sleep(20)) {
      const found = await run(condition, ...values);
      if (found) return found;
    }
    throw new Error(`this never came true: ${condition} ${values}`);
  }

  async function drag(...spots) {
    const mouse = (type, [x, y]) =>
      send("Input.dispatchMouseEvent", { type, x, y, button: "left", clickCount: 1 });
    await mouse("mousePressed", spots[0]);
    for (const spot of spots.slice(1)) await mouse("mouseMoved", spot);
    await mouse("mouseReleased", spots.at(-1));
  }

  // A button's middle, once it's there and nothing covers it.
  function findButton(label) {
    for (const button of document.querySelectorAll("button")) {
      if ((button.ariaLabel ?? button.textContent) !== label) continue;
      const { x, y, width, height } = button.getBoundingClientRect();
      const middle = [x + width / 2, y + height / 2];
      if (button.contains(document.elementFromPoint(...middle))) return middle;
    }
  }

  const click = async (label) => drag(await until(findButton, label));
  const untilOpen = (web) => until((it) => document.querySelector("option:checked").text === it, web);

  async function pick(item) {
    await click("Rename, duplicate or delete");
    await click(item);
  }

  // It's used as soon as it can be.
  await until(() => document.querySelector("canvas:not([inert] *)") !== null);

  return {
    quit: browser.quit,
    kill: browser.kill,
    run,
    until,
    untilOpen,
    click,
    pick,
    session: () => run(() => ({ ...sessionStorage })),

    // Each of the rows from 0 to 7 has room for a line of 140 cells.
    async dragAlong(tool, row) {
      await click(tool);
      await drag([500, 30 + 80 * row], [710, 30 + 80 * row]);
    },

    async choose(name) {
      await run((name) => {
        const menu = document.querySelector("select");
        menu.value = [...menu.options].find((it) => it.text === name).value;
        menu.dispatchEvent(new Event("change", { bubbles: true }));
      }, name);
      await untilOpen(name);
    },

    async delete() {
      await pick("Delete");
      await click("Delete");
      await untilOpen("Eddies");
    },

    async rename(name) {
      await pick("Rename");
      await until(() => document.activeElement.matches("dialog input"));
      await run(() => document.activeElement.select());
      await send("Input.insertText", { text: name });
      await click("Save");
    },

    // The web that's open, its link, the designs in the menu, and any warning or error.
    async state() {
      await run(() => (window.copied = null));
      await click("Copy link");
      const link = await until(() => window.copied);
      return run((link) => {
        const texts = (selector) => [...document.querySelectorAll(selector)].map((it) => it.textContent);
        const messages = texts(".toast, .unsaved").filter((it) => !it.startsWith("Link copied"));
        return { web: texts("option:checked")[0], link, designs: texts("optgroup option"), messages };
      }, link.split("#")[1]);
    },
  };
}
