.picker { display: flex; flex-wrap: wrap; gap: 0.3rem; justify-content: center }
.picker button { display: grid; gap: 0.1rem; justify-items: center; padding: 0; font-size: 0.62rem }

.tile {
  display: grid;
  place-items: center;
  width: 2.1rem;
  height: 2.35rem;
  background: var(--secondary);
  clip-path: polygon(50% 0, 100% 25%, 100% 75%, 50% 100%, 0 75%, 0 25%);
  font-size: 0.9rem;
  font-weight: 600;
}

.solved .tile { background: #3f7a54 }
button:hover .tile { filter: brightness(1.2) }
[aria-current="true"] .tile { background: var(--gold); color: #14261c }

.stars { color: #ffffff2e; line-height: 1; white-space: nowrap }
.earned { color: var(--gold) }
