.yard {
  container-type: inline-size;
  overflow: hidden;
  border: 2px solid var(--ink);
  border-radius: 14px;
  transition: --dusk 1.2s;
}

/* Each row has room for a drawing, whose size follows the width, and for the text below it. */
.lawn {
  position: relative;
  isolation: isolate;
  height: max(48cqw, 34cqw + 6.25rem);
  margin-top: -1px;
  background:
    radial-gradient(ellipse 60% 90% at 92% 0, rgb(255 170 80 / calc(var(--dusk) * 0.5)), transparent),
    repeating-linear-gradient(100deg, rgb(255 255 255 / 0.06) 0 7%, transparent 7% 14%),
    color-mix(in oklab, #b2c97e, #6d7b58 calc(var(--dusk) * 100%));
}

/* Margins put its foot on its spot. A translate would shut its labels into its own layer. */
.stall {
  --width: 12.6%;
  position: absolute;
  width: var(--width);
  margin: calc(var(--width) * -0.82) 0 0 calc(var(--width) / -2);
  padding: 0;
  border-radius: 12px;
  background: none;
  cursor: pointer;
}

.stall :global(svg) { display: block; width: 100%; overflow: visible; transition: scale 0.15s, filter 0.15s; transform-origin: bottom }
.stall:hover :global(svg) { scale: 1.06 }
.stall[aria-pressed="true"] :global(svg) { scale: 1.1; filter: drop-shadow(0 0 2px #fff) drop-shadow(0 0 7px #fff8d0) }

/* The tag is at a thing's foot, and a slip hangs below that, where it hides none of the drawing.
   Both lie over every picture, so that none can cover them or take their press. */
.labels { position: absolute; z-index: 1; top: 90%; left: 50%; display: grid; justify-items: center; gap: 1px; translate: -50% 0 }

.tag {
  padding: 0.05em 0.5em;
  border: 1.5px solid var(--ink);
  border-radius: 3px 9px 9px 3px;
  background: var(--paper);
  color: var(--ink);
  font: 700 clamp(0.66rem, 1.55cqw, 1rem) / 1.35 var(--font-sans);
  white-space: nowrap;
  rotate: -3deg;
}

.stall:nth-of-type(odd) .tag { rotate: 2deg }
.stall .tag:has(+ .slip) { rotate: none }
.stall[aria-pressed="true"] .tag { box-shadow: 0 0 0 3px #fff }

.tag small { color: inherit; font-size: 0.78em; font-weight: 400 }
.is-held .tag { background: #bfe6d6 }
.is-dear .tag, .is-his .tag { background: #f6c4bd }
.is-yours .tag { background: #3c5578; color: #fff }
.is-gone .tag { border-color: transparent; background: rgb(255 250 238 / 0.6); font-weight: 400 }
.is-gone :global(svg) { opacity: 0.2; filter: grayscale(1) }

.slip {
  padding: 0.1em 0.2em;
  border-radius: 0.5em;
  background: #5d3358;
  color: #fff;
  font: clamp(0.56rem, 1.3cqw, 0.85rem) / 1.1 var(--font-sans);
  letter-spacing: -0.035em;
  text-align: center;
  white-space: nowrap;
}

.slip:not(.deal) b { font-weight: 400 }
.slip.deal { background: #f7cf6b; color: var(--ink); box-shadow: 0 0 0 1px var(--ink) }
.is-gone:has(.deal) :global(svg) { opacity: 0.55; filter: none }

/* The notice runs along the foot of the lawn, so that it covers nothing and moves nothing on it. */
.notice {
  padding: 0.25rem 0.75rem;
  background: #5d3358;
  color: #fff;
  font: 700 0.86rem / 1.3 var(--font-sans);
  text-align: center;
}

/* A buyer stands a step in front of the row, which leaves room for their time over their head. */
.visitor { position: absolute; width: 4.8%; translate: -50% -75%; pointer-events: none; animation: arrive 0.9s }
.visitor svg { display: block; width: 100%; overflow: visible; transform-origin: bottom; animation: sway 3s ease-in-out infinite alternate }

/* It's between its own row's tags and the slips of the row above, however wide those are. */
.buyer-time {
  position: absolute;
  z-index: 1;
  bottom: 100%;
  left: 50%;
  padding: 0 0.45em;
  border-radius: 1em;
  background: #5d3358;
  color: #fff;
  font: 700 clamp(0.58rem, 1.35cqw, 0.9rem) / 1.5 var(--font-sans);
  white-space: nowrap;
  translate: -50% 0;
}

@keyframes arrive { from { opacity: 0; transform: translateX(120%) } }
@keyframes sway { from { rotate: -1.5deg } to { rotate: 1.5deg } }

@container (width < 560px) {
  /* The border is more grass, for the last row's slips. */
  .lawn { box-sizing: content-box; height: calc(38cqw + 13.25rem); border-bottom: 1.1rem solid transparent; background-origin: border-box }
  .stall { --width: 15.4% }
  .labels { top: 86% }
  .tag { padding-inline: 0.25em }

  /* A held thing's tag takes a second line, and so does a slip. */
  .tag small { display: block; margin-top: -0.2em; font-size: 0.85em; line-height: 1.2 }
  .slip { padding-inline: 0.15em }
  .slip b { display: block }

  .visitor { width: 6.4%; translate: -50% -89% }

  /* It keeps to its own thing's side, and off the next thing's slip. */
  .buyer-time { translate: -90% 0 }
}
