/* The drawings' brushes and paints. A paint sets the color, and a brush says how it's used. */
.shape { fill: currentColor; stroke: var(--ink); stroke-width: 1.5; stroke-linejoin: round }
.patch { fill: currentColor }
.line { fill: none; stroke: currentColor; stroke-width: 1.5; stroke-linecap: round; stroke-linejoin: round }
.fine :is(.shape, .line) { stroke-width: 0.8 }
.shadow { fill: #22301a; opacity: 0.2 }

.ink { color: var(--ink) }
.iron { color: #4a4448 }
.slate { color: #77798a }
.steel { color: #c3cbd0 }
.linen { color: #fdf6e4 }
.pine { color: #e4c694 }
.oak { color: #c8935a }
.walnut { color: #855636 }
.brass { color: #e8b545 }
.glow { color: #ffe683 }
.peach { color: #f7bd87 }
.clay { color: #c9744b }
.red { color: #c94f3d }
.rose { color: #e59c98 }
.plum { color: #7f4a78 }
.navy { color: #3c5578 }
.blue { color: #6c9bc9 }
.teal { color: #479a94 }
.moss { color: #53794d }
.leaf { color: #7da65c }
.olive { color: #8d8f55 }
.fair { color: #f2cba8 }
.tan { color: #cf9a6b }
.umber { color: #a06a45 }
