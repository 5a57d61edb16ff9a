.talk { display: grid; grid-template-columns: 5.25rem minmax(0, 1fr); gap: 1rem; align-items: start; min-height: 9.5rem }

.exchange { display: grid; gap: 0.2rem; animation: appear 0.5s }
.deed { color: var(--faded); font-size: 0.85rem }
.speech { font: 1.12rem / 1.35 var(--font-heading) }
.speech b { color: #8f3722 }
.reaction { display: grid; grid-template-columns: 2.25rem minmax(0, 1fr); gap: 0.5rem; align-items: center }

.news { margin: 0.15rem 0 0; padding: 0; color: #7d3620; font-size: 0.84rem; line-height: 1.35 }
.news li { display: inline; margin: 0 0.7em 0 0 }
.news li::before { content: "◆\a0" / ""; color: #d9974a; font-size: 0.8em }

@media (width < 560px) {
  .talk { grid-template-columns: 3rem minmax(0, 1fr); gap: 0.6rem }
  .speech { font-size: 1.05rem }
}
