.accounts { padding: 0; overflow: hidden }
.books { display: grid; grid-template-columns: minmax(0, 1fr); gap: 0.6rem; padding: 0.9rem 1.1rem 0.5rem }

.purses { display: grid; grid-template-columns: repeat(auto-fit, minmax(9rem, 1fr)); gap: 0.75rem 1.25rem; margin: 0; padding: 0; list-style: none }
.purses li { display: grid; align-content: start; margin: 0 }
.purses small { color: var(--faded); font: italic 0.95rem / 1.25 var(--font-heading) }
.balance { color: var(--faded); font-size: 0.82rem }
.tin span { color: #8f3722; font-weight: 700 }

details { margin: 0; border: 0; border-top: 1px dashed var(--rule) }
.books :global(:is(table, thead, th, tr:not(:hover) td)) { background: var(--paper) }

/* Each owner has one line in each cell, so that the lines match across a row. */
.stop { white-space: nowrap }
.name { white-space: normal }

@media (width < 560px) {
  .books :global(:is(th, td)) { padding-inline: 0.2rem; font-size: 0.78rem }
}
