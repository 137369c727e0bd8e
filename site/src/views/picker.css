.picker { display: flex; flex-wrap: wrap; gap: 0.3rem; justify-content: center }
.picker button { display: grid; gap: 0.1rem; justify-items: center; padding: 0; font-size: 0.62rem }

.tile {
  display: grid;
  place-items: center;
  width: 2.1rem;
  height: 2.35rem;
  background: var(--secondary);
  clip-path: polygon(50% 0, 100% 25%, 100% 75%, 50% 100%, 0 75%, 0 25%);
  font-size: 0.9rem;
  font-weight: 600;
}

.solved .tile { background: #3f7a54 }
button:hover .tile { filter: brightness(1.2) }
[aria-current="true"] .tile { background: var(--gold); color: #14261c }

.stars { color: #ffffff55; line-height: 1; white-space: nowrap }
.earned { color: var(--gold) }

@media (width < 46rem) {
  .picker { flex-wrap: nowrap; gap: 0.15rem }
  .picker button { flex: 0 1 2.1rem; min-width: 0; font-size: 0.55rem }
  .tile { width: 100%; height: auto; aspect-ratio: 0.89; font-size: 0.8rem }
}

@media (width < 23rem) {
  .picker button { font-size: 0.48rem }
}
