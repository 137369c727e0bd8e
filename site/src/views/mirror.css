.mirror { display: grid; grid-template: "glass title" 1fr "glass forecast" 1fr / 56% 1fr; gap: 0.3rem 0.9rem }
.mirror h2 { grid-area: title; align-self: end }

.glass {
  grid-area: glass;
  border: 3px solid #b9a56a;
  border-radius: 50%;
  background: linear-gradient(135deg, #5d8790, #35575f 38%, #48707a 50%, #2a474e 62%, #223b41);
  box-shadow: inset 0 0 1.2rem #0008, 0 0.3rem 0.8rem #0005;
}

.glass svg { display: block; width: 100% }
#forecast { grid-area: forecast }

.arrow { fill: none; stroke: var(--pinch); stroke-width: 0.04; stroke-linecap: round; stroke-linejoin: round }
.arrow .edge { stroke: #14261c; stroke-width: 0.09 }
