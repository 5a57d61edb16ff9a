.welcome { display: grid; gap: 0.65rem; font-size: 0.92rem; line-height: 1.38 }
.welcome dl { display: block; margin: 0 }
.welcome dt { color: #8f3722; font: italic 700 1.05rem var(--font-heading) }
.welcome dd { margin: 0 }
.welcome dd + dt { margin-top: 0.5rem }
.start { padding: 0.45rem; border-radius: 8px; background: #e3edc8; font-weight: 700; text-align: center }
