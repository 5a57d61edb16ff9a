.of-dances { --thread: #b8337a }
.of-bakery { --thread: #b05c00 }
.of-lake { --thread: #1668b0 }
.of-josie { --thread: #c7301f }
.of-mill { --thread: #50485c }
.of-winter { --thread: #6a44c0 }

.threads { position: absolute; inset: 0; width: 100%; height: 100%; overflow: visible; pointer-events: none }
.threads path { fill: none; stroke: var(--thread); stroke-width: 2.5; stroke-linecap: round; vector-effect: non-scaling-stroke; animation: appear 0.8s }
.threads ellipse { fill: color-mix(in oklab, var(--thread) 30%, #fff); opacity: 0.6 }

/* A narrow lawn's rows are far apart, so a thing takes up less of its height. */
@container (width < 560px) {
  .threads { translate: 0 4.5% }
  .threads ellipse { transform: scaleY(0.62); transform-box: fill-box; transform-origin: center }
}

.attachment { display: flex; flex-wrap: wrap; align-items: center; gap: 0.2rem 0.35rem }
.hearts { margin-right: 0.15rem; color: #b8332a; font: 1rem / 1 "DejaVu Sans", var(--font-sans) }
.memory { padding: 0 0.4rem; border-radius: 1rem; background: var(--thread); color: #fff; font-size: 0.72rem }
.unstirred { color: var(--faded); font-size: 0.8rem }

.memories h2 { margin-bottom: 0.6rem; font-size: 1.1rem }
.memories ul { display: grid; grid-template-columns: repeat(auto-fill, minmax(13.5rem, 1fr)); gap: 0.6rem 1rem; margin: 0; padding: 0; list-style: none }
.memories li { margin: 0; padding-left: 0.6rem; border-left: 3px dotted var(--rule) }
.memories li.stirred { border-left: 3px solid var(--thread) }
.holders { display: grid; grid-template-columns: repeat(6, minmax(0, 2.25rem)); gap: 0.15rem; align-items: end }
