@import "stet/look";
@import "./paints.css";

@palette { color: #a8432c; gray: warm }

/* Registering it lets the light fade from one move to the next. */
@property --dusk { syntax: "<number>"; inherits: true; initial-value: 0 }

:root {
  --ink: #3a2925;
  --faded: #6f5a4e;
  --backing: #f5ead3;
  --paper: #fffaee;
  --rule: #dfceb0;
  --font-heading: "Iowan Old Style", "Palatino Linotype", Palatino, Georgia, "Liberation Serif", serif;
}

html, body { background: var(--backing) }

/* Whatever is scrolled to has to clear the top bar. */
html { scroll-padding-top: 3.9rem }

/* The width follows the window's height, so that the yard and what Amos says are both in view. */
.page {
  display: grid;
  gap: 0.75rem;
  max-width: clamp(64rem, (100dvh - 16.5rem) / 0.68 + 26.5rem, 100rem);
  margin: 0 auto;
  padding: 0.75rem 1.25rem 2rem;
  background: none;
  color: var(--ink);
}

.sale { display: grid; grid-template-columns: minmax(0, 1fr) 23rem; grid-template-rows: auto 1fr; gap: 0.75rem 1rem; align-items: start; padding: 0 }

.column { display: grid; gap: 0.75rem; min-width: 0 }
.beside { grid-row: span 2 }
.panel { padding: 0.75rem 1rem; border: 2px solid var(--ink); border-radius: 14px; background: var(--paper) }

h2, p { margin: 0 }
h2 { font-family: var(--font-heading); font-size: 1.35rem; line-height: 1.15 }

h3 { margin: 0; font-size: 0.88rem }
h3 small { color: var(--faded); font-size: 0.78rem; font-weight: 400 }

button:where(:not(.plain, .ghost, table *)) { border: 1.5px solid var(--ink); font-weight: 600 }
button:not(.plain, .ghost, .primary, .danger, table *) { background: #fbeecb; color: var(--ink) }
button:not(.plain, .ghost, .primary, .danger, table *, :disabled):hover { background: #f7dd9c }
button.primary:disabled { border-style: dashed; background: none; color: var(--faded); opacity: 1 }
button small { color: inherit; font-weight: 400; opacity: 0.8 }

.note { padding: 0.3rem 0.6rem; border-radius: 8px; background: #f4e6c6; font-size: 0.86rem; line-height: 1.3 }
.note.held { background: #d3ebe2 }
.note.dear { background: #f9d6d0 }
.note.rival { background: #ead9ea }

dialog { border: 2px solid var(--ink); background: var(--paper); color: var(--ink) }

.portrait { width: 100%; border: 2px solid var(--ink); border-radius: 50%; background: #cfe0d2 }

@keyframes appear { from { opacity: 0; translate: 0 0.25rem } }

@media (width < 960px) {
  .page { padding-inline: 0.5rem }
  .sale { grid-template-columns: minmax(0, 1fr) }
}

@media (prefers-reduced-motion: reduce) {
  * { animation: none !important; transition: none !important }
}
