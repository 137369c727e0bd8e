.tabletop {
  position: relative;
  width: min(100%, max(20rem, 100dvh - 14.5rem));
  aspect-ratio: 1;
  isolation: isolate;
  touch-action: pan-y pinch-zoom;
  user-select: none;
  -webkit-tap-highlight-color: transparent;
}

.tabletop svg { display: block; width: 100%; overflow: visible; filter: drop-shadow(0 0.9rem 0.9rem #0007) }
.playing svg :global(g) { cursor: ew-resize }

.handle {
  position: absolute;
  display: grid;
  place-items: center;
  aspect-ratio: 1;
  border-radius: 50%;
  translate: -50% -50%;
  cursor: grab;
  touch-action: none;
  transition: opacity 0.3s;
}

.moving .handle { opacity: 0; transition: none }

.knob {
  display: grid;
  place-items: center;
  width: 2.3rem;
  aspect-ratio: 1;
  border: 2px solid var(--pinch);
  border-radius: 50%;
  background: #16301f;
  box-shadow: 0 0 0.9rem color-mix(in srgb, var(--pinch) 55%, transparent);
  transition: scale 0.15s;
}

.handle:hover .knob { scale: 1.2 }

.won svg { filter: drop-shadow(0 0 1.6rem #ffe08a88) }

@media (prefers-reduced-motion: no-preference) {
  .won :global(.ladybug) { animation: dance 0.55s ease-in-out 6 }
}

@keyframes dance {
  25% { rotate: -22deg; scale: 1.12 }
  75% { rotate: 22deg; scale: 1.12 }
}

@media (width < 72rem) {
  .tabletop { width: min(100%, max(17rem, 100dvh - 22rem)) }
}

@media (width < 46rem) {
  .tabletop { width: min(100%, max(17rem, 100dvh - 30rem)) }
}
