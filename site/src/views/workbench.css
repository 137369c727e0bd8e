svg { display: block; width: 100%; max-height: max(17rem, 100dvh - 26.5rem); margin: 0 auto; user-select: none; -webkit-tap-highlight-color: transparent; forced-color-adjust: none }
svg.upright { max-height: none }
text { font-size: 16px; font-weight: 700; text-anchor: middle; text-rendering: geometricPrecision }

.name { fill: #1d1719; stroke: #fffc; stroke-width: 3.5; stroke-linejoin: round; paint-order: stroke }

/* The chosen ladybug's panels are ringed and the others shaded, so neither depends on color. */
.shade, .rim { fill: none }
.lit > :not(.highlighted) .shade { fill: #10241c40 }
.highlighted .rim { scale: 0.92; stroke: #ffb81f; stroke-width: 4.5; stroke-linejoin: round }

.idle :global(.leaf) { opacity: 0.5 }
.tag rect { fill: #14261c }
.tag text { fill: white; font-size: 14px; font-weight: 600 }

.target { fill: transparent; outline: none; cursor: pointer; scroll-margin-block: 1rem }
svg > :has(.target:focus-visible) .rim { scale: 0.88; stroke: #14261c; stroke-width: 8; stroke-linejoin: round }
svg > .highlighted:has(.target:focus-visible) .shade { stroke: #ffb81f; stroke-width: 4.5 }

@media (hover: hover) {
  .target:hover { fill: #ffffff30 }
}
