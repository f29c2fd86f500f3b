#!/usr/bin/env node
// Opens links at the same moment in real tabs. A page test can't, since its tabs take turns.
import { deepEqual } from "node:assert/strict";
import { setTimeout as sleep } from "node:timers/promises";
import { withChromium } from "./support/browser.mjs";

// The links and the save are written out as the game wrote them in January 2027.
const links = {
  Newt: "/#lizard=gv4-aE6E5BrfMC16nKJhwFqnRE5ld3SDRXF-z7XhZMCh7cD2YcA2d8AzIQEGgq-ZjtRhZMDkKcBap8Ajs8CqeYKLrfiyAgCiBLxSJl-m4pvqAMCh7UgAAAAAAAAAAMEiA2jg4ODA9mHANnfg4OAAwPZhSAAAAAAAAAAAwSIDaODg4MA2d-Dg4OA",
  Eft: "/#lizard=gv4-aE6E5BrfMC16nKJhwFqnQ0VmdINFcX7PteFkwKHtwPZhwDZ3wDMhAQaCr5mO1GFkwOQpwFqnwCOzwKp5gout-LICAKIEvFImX6bim-oAwKHtSAAAAAAAAAAAwSIDaODg4MD2YcA2d-Dg4ADA9mFIAAAAAAAAAADBIgNo4ODgwDZ34ODg4A",
  Axolotl: "/#lizard=gv4-aE6E5BrfMC16nKJhwFqnR0F4b2xvdGyDRXF-z7XhZMCh7cD2YcA2d8AzIQEGgq-ZjtRhZMDkKcBap8Ajs8CqeYKLrfiyAgCiBLxSJl-m4pvqAMCh7UgAAAAAAAAAAMEiA2jg4ODA9mHANnfg4OAAwPZhSAAAAAAAAAAAwSIDaODg4MA2d-Dg4OA",
  Olm: "/#lizard=gv4-aE6E5BrfMC16nKJhwFqnQ09sbYNFcX7PteFkwKHtwPZhwDZ3wDMhAQaCr5mO1GFkwOQpwFqnwCOzwKp5gout-LICAKIEvFImX6bim-oAwKHtSAAAAAAAAAAAwSIDaODg4MD2YcA2d-Dg4ADA9mFIAAAAAAAAAADBIgNo4ODgwDZ34ODg4A",
};

const card = (color, divide) => (
  { color, picture: Array(8).fill("anything"), action: { divide }, is_mirrored: false }
);
const sideways = (left, right) => [null, null, null, left, right, null, null, null];
const newtCards = [card("green", sideways("yellow", "blue")), card("yellow", sideways("blue", null))];

const olderSave = {
  progress: {
    open_level: "hatchling",
    stacks: {
      hatchling: [
        card("green", ["blue", null, "blue", "yellow", "pink", "blue", null, "blue"]),
        card("pink", sideways("blue", "blue")),
        card("yellow", sideways("pink", null)),
      ],
    },
    earlier_stacks: {},
    fewest_cards: { hatchling: 3 },
  },
  lizards: {
    lizards: {
      "own-1": {
        design: {
          name: "Newt",
          drawing: { rows: [["tail_tip", "tail", "trunk", "head"]], first_cell: { x: 2, y: 0 } },
          allowance: { cards: 6, colors: ["green", "yellow", "blue", "pink"], has_mirror: true },
          injuries: ["tail"],
        },
        cards: newtCards,
        earlier_stacks: [],
        best: newtCards,
        is_being_drawn: false,
      },
    },
    last_number: 1,
  },
};

// This is long enough for each tab to hear what the others have saved.
const settle = () => sleep(1000);

const ownNames = async (tab) => (await tab.texts(".levels .name")).slice(9).sort();

async function openAtOnce(browser, names) {
  const tabs = await Promise.all(names.map(browser.newTab));
  await Promise.all(tabs.map((tab, i) => tab.visit(links[names[i]])));
  await settle();
  deepEqual((await Promise.all(tabs.map((tab) => tab.texts(".story h2")))).flat(), names);
  return tabs;
}

async function fourLinks(browser) {
  await openAtOnce(browser, ["Newt", "Eft", "Axolotl", "Olm"]);
  const later = await browser.newTab();
  await later.visit("/");
  deepEqual(await ownNames(later), ["Axolotl", "Eft", "Newt", "Olm"]);
}

async function besideOlderWork(browser) {
  const witness = await browser.newTab();
  await witness.visit("/icon.svg", "svg");
  for (const [key, value] of Object.entries(olderSave)) {
    await witness.run(`localStorage.${key} = ${JSON.stringify(JSON.stringify(value))}`);
  }

  const tabs = await openAtOnce(browser, ["Eft", "Eft", "Olm"]);
  await witness.visit("/");
  deepEqual(await ownNames(witness), ["Eft", "Newt", "Olm"]);
  for (const [name, count] of [["Newt", "2 of 6"], ["Hatchling", "3 of 4"]]) {
    await witness.click(name);
    deepEqual(await witness.texts("[aria-selected=true] .medal, .count"), ["★", count]);
  }

  for (const button of ["Delete", "Delete it"]) await tabs[0].click(button);
  await settle();
  await Promise.all(tabs.map((tab) => tab.reload()));
  for (const tab of tabs) deepEqual(await ownNames(tab), ["Newt", "Olm"]);
}

await withChromium(async (freshBrowser) => {
  for (const check of [fourLinks, besideOlderWork, fourLinks, besideOlderWork]) {
    const browser = await freshBrowser();
    await check(browser);
    await browser.close();
  }
});
