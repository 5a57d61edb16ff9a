/* Only one row of it ever stays on the screen, since that's all that style.css leaves room for. */
header {
  position: sticky;
  top: 0;
  z-index: 2;
  display: flex;
  align-items: center;
  gap: 0.25rem 2rem;
  margin-block: -0.4rem;
  padding-block: 0.4rem;
  background: var(--backing);
}

/* In a font that's too wide for the row, it's the title that gives way. */
h1 { min-width: 0; margin: 0 auto 0 0; overflow-x: clip; font-size: min(1.6rem, 2.25vw); font-style: italic; text-overflow: ellipsis; white-space: nowrap }

dl { display: flex; gap: 1.75rem; margin: 0 }
dt { color: var(--faded); font-size: 0.7rem; font-weight: 600; letter-spacing: 0.08em; line-height: 1.2; text-transform: uppercase }
dd { display: flex; align-items: center; gap: 0.5rem; margin: 0; font: 700 1.2rem / 1.3 var(--font-heading); white-space: nowrap }

.gauge { width: 5.5rem; height: 0.65rem; overflow: hidden; border: 1.5px solid var(--ink); border-radius: 1rem; background: var(--paper) }
.gauge span { display: block; height: 100%; background: #d9774a; transition: width 0.6s }

.buttons { display: flex; flex: none; gap: 0.25rem }

@media (width < 60rem) {
  header { column-gap: 1rem }
  h1 { font-size: 1.2rem }
  dl { gap: 1rem }
  .gauge { display: none }
}

/* Where it takes two rows, the title scrolls away, and the figures and the clock's button stay. */
@media (width < 48rem) {
  header { top: -2.6rem; display: grid; grid-template: 2.25rem auto / 1fr auto; gap: 0.15rem 0 }
  h1 { font-size: 1.15rem }
  dl { grid-area: 2 / 1; gap: 0.7rem }
  dt { font-size: 0.6rem; letter-spacing: 0.03em }
  dd { font-size: 1rem }
  .buttons { display: contents }
  .buttons .ghost { justify-self: end }

  /* The diary's button is beside the title, which comes back while the keyboard is on it. */
  header:has(.ghost:focus-visible) { top: 0 }
}

@media (width < 380px) {
  h1 { font-size: 1rem }
  dl { gap: 0.45rem }
  dd { font-size: 0.9rem }
  .buttons :global(button) { padding-inline: 0.35rem; font-size: 0.75rem }
}
