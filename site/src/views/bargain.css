.haggling { display: grid; grid-template-columns: minmax(0, 1fr) 7rem; gap: 0.2rem 0.75rem; align-items: center }
.haggling h3, .caution { grid-column: 1 / -1 }
.haggling input { width: 100% }
.caution { color: #a8432c; font-size: 0.82rem }
.done { color: var(--faded); font-size: 0.86rem }
