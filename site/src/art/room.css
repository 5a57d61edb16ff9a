.room { display: block; width: 100%; border-bottom: 2px solid var(--ink) }

.of-you .wall { fill: #f3dfb6 }
.of-you .floor { fill: #c99a66 }
.of-amos .wall { fill: #cddccf }
.of-amos .floor { fill: #b39c86 }
.of-amos .stripe { fill: #fff; opacity: 0.28 }
.of-you .stripe { display: none }
.of-you :is(.rug, .curtain) { color: #d98a63 }
.of-amos :is(.rug, .curtain) { color: #8ba3b5 }
.rug { fill: currentColor; stroke: #fdf6e4; stroke-width: 3; stroke-dasharray: 2 7; opacity: 0.8 }
.boards { fill: none; stroke: var(--ink); opacity: 0.22 }

.gloom { fill: #2b2a5c; opacity: 0.1 }
.gloom.unlit { opacity: 0.36 }
.glow-of-lamp { fill: #fff0a8; opacity: 0.85; filter: blur(18px) }

.carried-in { animation: appear 0.6s backwards }
