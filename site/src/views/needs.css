.needs { padding-block: 0.5rem }
h2 { font-size: 1rem }
h2 small { color: var(--faded); font: 0.8rem var(--font-sans); letter-spacing: 0 }

ul { display: grid; grid-template-columns: repeat(6, 1fr); gap: 0.35rem; margin: 0.3rem 0 0; padding: 0; list-style: none }
li { margin: 0; color: var(--faded); font-size: 0.72rem; text-align: center }
li.wanted { color: #a8432c; font-weight: 700 }

.slot { height: 2.3rem; padding: 2px; border: 1.5px dashed #c9b38c; border-radius: 8px }
.slot :global(svg) { width: 100%; height: 100%; animation: appear 0.5s }
.wanted .slot { border-color: #a8432c }
.met .slot { border-style: solid; background: #f4e6c6 }
