.card-of-thing { display: grid; gap: 0.6rem; outline: none }

header { display: flex; align-items: center; gap: 0.75rem }
header :global(.thumbnail) { width: 3.75rem; flex: none }
hgroup { display: grid; gap: 0; margin-right: auto }
hgroup p { color: var(--faded); font-size: 0.82rem }

.look, .story { font: italic 1rem / 1.3 var(--font-heading) }

.working { display: flex; justify-content: space-between; gap: 0.3rem; margin: 0; padding: 0.35rem 0; border-block: 1px dashed #c9b38c }
.working dt { color: var(--faded); font-size: 0.72rem }
.working dd { margin: 0; font-size: 0.92rem; font-variant-numeric: tabular-nums }
.working .stirred dd { color: #a8432c; font-weight: 700 }
.working .total { text-align: right }
.working .total dd { font-weight: 700 }

details { margin: 0; padding: 0; border: 0 }
summary { padding: 0.35rem 0; font-size: 0.9rem }

.said { font-size: 0.9rem; line-height: 1.35 }
.uses { display: grid; gap: 0.3rem }
.uses :global(button) { justify-content: start; font: italic 1rem var(--font-heading) }
