.map { text-align: center }
.map small { margin-left: 0.3rem; color: var(--muted-foreground); font: 0.8rem var(--font-sans) }
.sheet { position: relative; max-width: 26rem; margin: 0.3rem auto 0 }
.map svg { display: block; width: 100%; overflow: visible }

line { stroke: #ffffff55; stroke-width: 0.014; stroke-dasharray: 0.01 0.05; stroke-linecap: round }
line.walked { stroke: #a8c5b0; stroke-width: 0.02; stroke-dasharray: none }
line.current { stroke: white; stroke-width: 0.05 }

.unknown { fill: #1a3529; stroke: #ffffff66; stroke-width: 0.04; stroke-dasharray: 0.12 0.1 }
.question { fill: var(--muted-foreground); font: 0.7px var(--font-heading) }
text { text-anchor: middle; text-rendering: geometricPrecision }
.name { fill: #dbe8de; stroke: #14291f; stroke-width: 0.035; stroke-linejoin: round; paint-order: stroke; font-size: 0.085px }
.top .name { fill: white; font-weight: 700 }

.rim { fill: #14291f; stroke-width: 0.09; stroke-linejoin: round }
.top .rim { stroke: white; filter: drop-shadow(0 0 0.15px white) }
.bottom .rim { stroke: #8fb4bd }

/* At this size the ladybugs need to be larger than life, and the holes would only be clutter. */
.miniature { animation: unfold 0.7s }
.miniature :global(.hole) { display: none }
.miniature :global(.ladybug) { scale: 1.35 }

/* One that's on a leaf would then hide it. */
.miniature :global(.leaf ~ g .ladybug) { scale: 0.9 }

.destination { position: absolute; min-width: 0; min-height: 0; padding: 0; border: none; background: none; box-shadow: none; opacity: 1; translate: -50% 0; scroll-margin-block: 0.5rem }
.destination:active { scale: none; transform: none }
.destination:focus-visible { outline: 2px solid var(--gold) }
.destination[aria-disabled="true"] { cursor: default }

.cost {
  position: absolute;
  z-index: 1;
  display: none;
  padding: 0.1rem 0.5rem;
  border: 1px solid var(--gold);
  border-radius: 0.5rem;
  background: #14261c;
  font-size: 0.85rem;
  line-height: 1.2;
  white-space: nowrap;
  pointer-events: none;
}

.destination:focus-visible + .cost { display: block }

@media (hover: hover) {
  .destination:hover + .cost { display: block }
  .destination:hover:has(+ .cost) { background: #ffffff1c }
}

@keyframes unfold { from { scale: 0.5; rotate: -60deg; opacity: 0 } }
