svg { display: block; width: 100% }
text { text-anchor: middle; text-rendering: geometricPrecision }

.face-number circle { fill: white; stroke: #0006; stroke-width: 0.5 }
.face-number text { fill: #1d1719; font-size: 10px; font-weight: 700 }

.blank { fill: #ffffff14; stroke: #ffffff50; stroke-width: 0.8 }
.glue { fill: #8882; stroke: #999; stroke-width: 0.8; stroke-dasharray: 3 2 }
.word { fill: currentColor; font: italic 15px var(--font-heading) }
.outlined { fill: none; stroke: #ffb81f; stroke-width: 3.5; stroke-linejoin: round }
