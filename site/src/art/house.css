/* --dusk goes from 0 at one o'clock to 1 at sundown, and is set by the yard. */
svg { display: block; width: 100% }

.zenith { stop-color: color-mix(in oklab, #86c1e4, #4b3f7c calc(var(--dusk) * 100%)) }
.horizon { stop-color: color-mix(in oklab, #e9f3e2, #ff9550 calc(var(--dusk) * 100%)) }
.clouds { fill: color-mix(in oklab, #fff, #f5a29a calc(var(--dusk) * 100%)); opacity: 0.85 }
.track { fill: none; stroke: #fff; stroke-width: 2; stroke-dasharray: 1 9; stroke-linecap: round; opacity: 0.7 }
.land { filter: brightness(calc(1 - var(--dusk) * 0.26)) sepia(calc(var(--dusk) * 0.3)) }

.sun {
  fill: color-mix(in oklab, #fff3a8, #ffd257 calc(var(--dusk) * 100%));
  transition: transform 1.2s ease-in-out;
}

.windows {
  fill: color-mix(in oklab, #a9c9d8, #ffd772 calc(var(--dusk) * 100%));
  stroke: var(--ink);
  stroke-width: 1.5;
}

.sign { fill: #8f2f1e; font: bold 12.5px "Arial", sans-serif; text-anchor: middle }
