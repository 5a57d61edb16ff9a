header { display: flex; flex-wrap: wrap; align-items: center; gap: 0.5rem 2rem }
h1 { margin: 0 auto 0 0; font-size: 1.6rem; font-style: italic }

dl { display: flex; gap: 1.75rem; margin: 0 }
dt { color: var(--faded); font-size: 0.7rem; font-weight: 600; letter-spacing: 0.08em; line-height: 1.2; text-transform: uppercase }
dd { display: flex; align-items: center; gap: 0.5rem; margin: 0; font: 700 1.2rem / 1.3 var(--font-heading); white-space: nowrap }

.gauge { width: 5.5rem; height: 0.65rem; overflow: hidden; border: 1.5px solid var(--ink); border-radius: 1rem; background: var(--paper) }
.gauge span { display: block; height: 100%; background: #d9774a; transition: width 0.6s }

.buttons { display: flex; gap: 0.25rem }

@media (width < 560px) {
  h1 { font-size: 1.3rem }
  dl { width: 100%; justify-content: space-between; gap: 0.5rem }
  .gauge { width: 3.5rem }
}
