.paper { fill: var(--paper); stroke: var(--ink); stroke-width: 0.6; stroke-linejoin: round }
.petal { fill: var(--petal); stroke: var(--ink); stroke-width: 0.5; stroke-linejoin: round }
.inner-petal { fill: var(--ink); opacity: 0.55 }
.heart { fill: #f6c343 }
.seeds { stroke: var(--ink); stroke-width: 4.6; stroke-linecap: round; opacity: 0.75 }
.rings { fill: none; stroke: var(--petal); stroke-width: 3.2 }
.hole { fill: #2c4436; stroke: #fff9; stroke-width: 0.8 }

.leaf { scale: 0.92 }
.blade { fill: var(--leaf); stroke: var(--vein); stroke-width: 1; stroke-linejoin: round }
.blade.shaded { fill: color-mix(in srgb, var(--leaf) 82%, var(--vein)) }
.veins { fill: none; stroke: var(--vein); stroke-width: 1.1; stroke-linecap: round }

.edge { fill: #fffd }
.legs, .seam { fill: none; stroke: #1d1719; stroke-width: 1.2; stroke-linecap: round; stroke-linejoin: round }
.head { fill: #1d1719 }
.eyes { stroke: white; stroke-width: 2.6; stroke-linecap: round }
.shell { fill: var(--shell); stroke: #1d1719; stroke-width: 1.1 }
.spots { stroke: #1d1719; stroke-width: var(--spot); stroke-linecap: round }
.gleam { fill: none; stroke: #fffa; stroke-width: 1.3; stroke-linecap: round }

.emblem { height: auto; padding: 0.15rem 0.25rem; border-radius: 0.45rem; background: #f3ecd6 }

.pinch-mark { fill: var(--pinch); stroke: #14261c; stroke-width: 0.5; stroke-linejoin: round; paint-order: stroke }
