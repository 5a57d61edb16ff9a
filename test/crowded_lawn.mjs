#!/usr/bin/env node
// Crowds the lawn more than any day can, and checks at every width that each tag and slip takes its
// own press, and that nothing covers a price or a time. A page test can't see what a buyer is drawn
// over, since presses go through them.
import { withDay } from "./support/chromium.mjs";

// At 3:10, the lemon tree is held and has a name on it, and Mrs. Vance is at the quilt.
const day = { moves: [...Array(5).fill("wait"), { bid: ["lemon", 20] }, "wait"] };

// Gives every thing a buyer and the longest labels, and enlarges it as if it were picked.
function crowd() {
  const labels = document.querySelector("#stall-lemon .labels");
  const words = { ".tag": "$28.75", ".tag small": " till 6:55", ".slip": "Mrs. Vance ", ".slip b": "at goodbye" };
  for (const part in words) labels.querySelector(part).firstChild.data = words[part];

  const visitor = document.querySelector(".visitor");
  const quilt = document.querySelector("#stall-quilt");
  for (const stall of document.querySelectorAll(".stall")) {
    stall.querySelector(".labels").replaceWith(labels.cloneNode(true));
    stall.ariaPressed = "true";

    const twin = visitor.cloneNode(true);
    twin.ariaLabel = `${stall.ariaLabel}'s buyer`;
    for (const side of ["left", "top"]) {
      twin.style[side] = `calc(${visitor.style[side]} - ${quilt.style[side]} + ${stall.style[side]})`;
    }
    visitor.before(twin);
  }
  visitor.remove();

  // By then everything has settled, and a buyer has swayed as far as they do.
  for (const animation of document.getAnimations()) {
    animation.pause();
    animation.currentTime = 3000;
  }
}

function findFaults() {
  const all = selector => [...document.querySelectorAll(selector)];
  const boxOf = element => element.getBoundingClientRect();
  const overlaps = (a, b) => a.left < b.right && b.left < a.right && a.top < b.bottom && b.top < a.bottom;
  const holds = (a, b) => a.left <= b.left && b.right <= a.right && a.top <= b.top && b.bottom <= a.bottom;
  const name = element => {
    const part = element.closest(".tag, .slip, .thought")?.classList[0] ?? "picture";
    return `the ${part} of "${element.closest("[aria-label]").ariaLabel}"`;
  };

  // Asks what a press would hit, at a grid of points from one edge of the label to the other.
  function whatCovers(label) {
    const box = boxOf(label);
    const piles = [0.03, 0.25, 0.5, 0.75, 0.97]
      .flatMap(x => [0.1, 0.5, 0.9].map(y => [box.x + box.width * x, box.y + box.height * y]))
      .map(point => document.elementsFromPoint(...point))
      .filter(pile => pile.includes(label));  // A tilted or rounded label doesn't fill its box.
    if (piles.length < 7) return [`${name(label)} is out of reach`];
    const top = piles.map(pile => pile[0]).find(element => !label.contains(element));
    return top ? [`${name(label)} is under ${name(top)}`] : [];
  }

  const faults = all(".tag, .slip").flatMap(whatCovers);

  // Once everything takes a press, what a press would hit is what's drawn on top.
  const labels = all(".tag, .slip, .thought");
  document.adoptedStyleSheets = [new CSSStyleSheet()];
  document.adoptedStyleSheets[0].insertRule(".lawn * { pointer-events: auto !important }");
  faults.push(...labels.flatMap(whatCovers));
  document.adoptedStyleSheets = [];

  for (const [i, label] of labels.entries()) {
    if (!holds(boxOf(all(".yard")[0]), boxOf(label))) faults.push(`${name(label)} is cut off`);
    for (const other of labels.slice(0, i).filter(other => overlaps(boxOf(label), boxOf(other)))) {
      faults.push(`${name(label)} overlaps ${name(other)}`);
    }
  }

  return [...new Set(faults)];
}

// The layout changes just after 579, 959 and 987, and the lawn is at its widest in a tall window.
const widths = [579, 959, 987, 988];
for (let width = 320; width <= 1920; width += 20) widths.push(width);

const faults = new Map();
await withDay(day, async tab => {
  await tab.run(crowd);
  for (const width of widths.sort((a, b) => a - b)) {
    await tab.resize(width, 1200);
    for (const fault of await tab.run(findFaults)) faults.set(fault, [...(faults.get(fault) ?? []), width]);
  }
});

for (const [fault, where] of faults) console.error(`${fault}, at ${where.length} widths from ${where[0]}`);
process.exitCode = faults.size > 0 ? 1 : 0;
