#!/usr/bin/env node
// Crowds the lawn more than any day can, and looks at what's on top of each label, at every width.
import { withDay } from "./support/chromium.mjs";

// At 3:10, the lemon tree is held and has a name on it, and Mrs. Vance is at the quilt.
const day = { moves: [...Array(5).fill("wait"), { bid: ["lemon", 20] }, "wait"] };

// Gives every thing the lemon tree's labels, with the longest words, and enlarges it as if picked.
function crowd() {
  const labels = document.querySelector("#stall-lemon .labels");
  const words = { ".tag": "$28.75", ".tag small": " till 6:55", ".slip": "Mrs. Vance ", ".slip b": "at goodbye" };
  for (const part in words) labels.querySelector(part).firstChild.data = words[part];

  for (const stall of document.querySelectorAll(".stall")) {
    stall.querySelector(".labels").replaceWith(labels.cloneNode(true));
    stall.ariaPressed = "true";
  }

  // By then everything has settled, and a buyer has swayed as far as they do.
  for (const animation of document.getAnimations()) {
    animation.pause();
    animation.currentTime = 3000;
  }
}

// Lists each label that has something else on top, at any of a grid of points from edge to edge.
function coveredLabels(selector) {
  const name = element => {
    const part = element.closest(".tag, .slip")?.className.split(" ")[0] ?? "picture";
    return `the ${part} of "${element.closest("[aria-label]").ariaLabel}"`;
  };

  return [...document.querySelectorAll(selector)].flatMap(label => {
    const box = label.getBoundingClientRect();
    const piles = [0.03, 0.25, 0.5, 0.75, 0.97]
      .flatMap(x => [0.1, 0.5, 0.9].map(y => [box.x + box.width * x, box.y + box.height * y]))
      .map(point => document.elementsFromPoint(...point))
      .filter(pile => pile.includes(label));  // A tilted or rounded label doesn't fill its box.
    if (piles.length < 7) return [`${name(label)} is out of reach`];
    const top = piles.map(pile => pile[0]).find(element => !label.contains(element));
    return top ? [`${name(label)} is under ${name(top)}`] : [];
  });
}

// The layout changes just after 579, 959 and 987, and the lawn is at its widest in a tall window.
const widths = [579, 959, 987, 988];
for (let width = 320; width <= 1920; width += 20) widths.push(width);

const faults = new Map();
await withDay(day, async tab => {
  await tab.run(crowd);
  for (const width of widths.sort((a, b) => a - b)) {
    await tab.resize(width, 1200);
    for (const fault of await tab.run(coveredLabels, ".tag, .slip")) {
      faults.set(fault, [...(faults.get(fault) ?? []), width]);
    }
  }
});

for (const [fault, where] of faults) console.error(`${fault}, at ${where.length} widths from ${where[0]}`);
process.exitCode = faults.size > 0 ? 1 : 0;
