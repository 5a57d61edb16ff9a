.ending { display: grid; grid-template-columns: minmax(0, 1fr); gap: 1rem; padding: 0; outline: none }
.ending :global(.talk) { min-height: 0 }

.rooms { display: grid; grid-template-columns: repeat(auto-fit, minmax(min(24rem, 100%), 1fr)); gap: 1rem }
.home { padding: 0; overflow: hidden }
.telling { padding: 0.9rem 1.1rem 1rem }

h2 { font-size: 1.7rem }
h2 small { display: block; color: #8f3722; font: 700 0.72rem var(--font-sans); letter-spacing: 0.1em; text-transform: uppercase }
.summary { margin-top: 0.25rem; font: 1.08rem / 1.35 var(--font-heading) }

ul { margin: 0; padding: 0; list-style: none }
li { display: grid; grid-template-columns: 3.5rem minmax(0, 1fr); gap: 0.8rem; align-items: center; margin: 0.6rem 0 0; padding-top: 0.6rem; border-top: 1px dashed var(--rule) }
.arrival { color: var(--faded); font-size: 0.8rem }
.history { font: 1rem / 1.3 var(--font-heading) }

footer { display: flex; flex-wrap: wrap; justify-content: center; gap: 0.5rem }
footer p { width: 100%; color: var(--faded); font-size: 0.85rem; text-align: center }
