@import "stet/look";
@import "./paints.css";

@palette { color: #a8432c; gray: warm }

/* Registering it lets the light fade from one move to the next. */
@property --dusk { syntax: "<number>"; inherits: true; initial-value: 0 }

:root {
  --ink: #3a2925;
  --faded: #6f5a4e;
  --paper: #fffaee;
  --rule: #dfceb0;
  --font-heading: "Iowan Old Style", "Palatino Linotype", Palatino, Georgia, "Liberation Serif", serif;
}

html, body { background: #f5ead3 }

.page { display: grid; gap: 0.75rem; max-width: 86rem; margin: 0 auto; padding: 0.75rem 1.25rem 2rem; background: none; color: var(--ink) }

.sale { display: grid; grid-template-columns: minmax(0, 1fr) 23rem; gap: 0.75rem 1rem; align-items: start; padding: 0 }

@media (width < 960px) {
  .page { padding-inline: 0.5rem }
  .sale { grid-template-columns: minmax(0, 1fr) }
}

@media (prefers-reduced-motion: reduce) {
  * { animation: none !important; transition: none !important }
}
