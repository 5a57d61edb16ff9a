.curb { display: block; width: 100%; border-bottom: 2px solid var(--ink) }
.free { fill: #8f2f1e; font: bold 22px "Arial", sans-serif; text-anchor: middle }
.nothing { fill: #e6e0f5; font: italic 28px var(--font-heading); text-anchor: middle }
