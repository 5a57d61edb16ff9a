#!/usr/bin/env node
// Crowds the lawn more than any day can, and checks at every width that each tag and slip takes its
// own press, and that nothing covers a price or a time. A page test can't see what a buyer is drawn
// over, since presses go through them.
import { withDay } from "./support/chromium.mjs";

// At 3:10, the lemon tree is held and has a name on it, and Mrs. Vance is at the quilt.
const day = { moves: [...Array(5).fill("wait"), { bid: ["lemon", 20] }, "wait"] };

// Gives every thing a buyer and the longest labels, and enlarges it as if it were picked.
function crowd() {
  const labels = document.querySelector("#stall-lemon .labels");
  const words = { ".tag": "$28.75", ".tag small": " till 6:55", ".slip": "Mrs. Vance ", ".slip b": "at goodbye" };
  for (const part in words) labels.querySelector(part).firstChild.data = words[part];

  const visitor = document.querySelector(".visitor");
  const quilt = document.querySelector("#stall-quilt");
  for (const stall of document.querySelectorAll(".stall")) {
    stall.querySelector(".labels").replaceWith(labels.cloneNode(true));
    stall.ariaPressed = "true";

    const twin = visitor.cloneNode(true);
    twin.ariaLabel = `${stall.ariaLabel}'s buyer`;
    for (const side of ["left", "top"]) {
      twin.style[side] = `calc(${visitor.style[side]} - ${quilt.style[side]} + ${stall.style[side]})`;
    }
    visitor.before(twin);
  }
  visitor.remove();

  // By then everything has settled, and a buyer has swayed as far as they do.
  for (const animation of document.getAnimations()) {
    animation.pause();
    animation.currentTime = 3000;
  }
}

function findFaults() {
  const all = selector => [...document.querySelectorAll(selector)];
  const boxOf = element => element.getBoundingClientRect();
  const overlaps = (a, b) => a.left < b.right && b.left < a.right && a.top < b.bottom && b.top < a.bottom;
  const holds = (a, b) => a.left <= b.left && b.right <= a.right && a.top <= b.top && b.bottom <= a.bottom;
  const name = element => {
    const part = element.closest(".tag, .slip, .buyer-time")?.classList[0] ?? "picture";
    return `the ${part} of "${element.closest("[aria-label]").ariaLabel}"`;
  };

  // Asks what a press would hit, at a grid of points from one edge of the label to the other.
  function whatCovers(label) {
    const box = boxOf(label);
    const piles = [0.03, 0.25, 0.5, 0.75, 0.97]
      .flatMap(x => [0.1, 0.5, 0.9].map(y => [box.x + box.width * x, box.y + box.height * y]))
      .map(point => document.elementsFromPoint(...point))
      .filter(pile => pile.includes(label));  // A tilted or rounded label doesn't fill its box.
    if (piles.length < 7) return [`${name(label)} is out of reach`];
    const top = piles.map(pile => pile[0]).find(element => !label.contains(element));
    return top ? [`${name(label)} is under ${name(top)}`] : [];
  }

  const faults = all(".tag, .slip").flatMap(whatCovers);

  // Once everything takes a press, what a press would hit is what's drawn on top.
  const labels = all(".tag, .slip, .buyer-time");
  document.adoptedStyleSheets = [new CSSStyleSheet()];
  document.adoptedStyleSheets[0].insertRule(".lawn * { pointer-events: auto !important }");
  faults.push(...labels.flatMap(whatCovers));
  document.adoptedStyleSheets = [];

  for (const [i, label] of labels.entries()) {
    if (!holds(boxOf(all(".yard")[0]), boxOf(label))) faults.push(`${name(label)} is cut off`);
    for (const other of labels.slice(0, i).filter(other => overlaps(boxOf(label), boxOf(other)))) {
      faults.push(`${name(label)} overlaps ${name(other)}`);
    }
  }

  return [...new Set(faults)];
}

// yard.css has a compact layout for a lawn that's under 560 pixels wide. style.css puts the card
// beside the lawn in a window of 960 or more, which makes the lawn compact again for a while.
const roomyLawn = 560;
const twoColumns = 960;

// These are the rest of the window's width, from style.css: the page's padding and the yard's
// border, and then with two columns, the gap and the card too.
const aroundOneColumn = 2 * 8 + 2 * 2;
const aroundTwoColumns = 2 * 20 + 2 * 2 + 16 + 368;

// The layout is tried on each side of each change, and at every 20 pixels.
const changes = [roomyLawn + aroundOneColumn, twoColumns, roomyLawn + aroundTwoColumns];
const widths = new Set(changes.flatMap(width => [width - 1, width]));
for (let width = 320; width <= 1920; width += 20) widths.add(width);

const faults = new Map();
await withDay(day, async tab => {
  await tab.run(crowd);
  for (const width of [...widths].sort((a, b) => a - b)) {
    await tab.resize(width, 1200);  // The lawn is at its widest in a tall window.
    for (const fault of await tab.run(findFaults)) faults.set(fault, [...(faults.get(fault) ?? []), width]);
  }
});

for (const [fault, where] of faults) console.error(`${fault}, at ${where.length} widths from ${where[0]}`);
process.exitCode = faults.size > 0 ? 1 : 0;
