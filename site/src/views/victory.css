.victory {
  display: flex;
  flex-wrap: wrap;
  gap: 0.5rem 0.9rem;
  align-items: center;
  justify-content: center;
  padding: 0.6rem 0.9rem;
  border: 1px solid #f6d47766;
  border-radius: 0.9rem;
  background: var(--card);
}

.award { font-size: 1.6rem }
#verdict { display: grid; line-height: 1.25 }
#verdict b { font: 700 1.2rem var(--font-heading) }
#verdict small { color: var(--muted-foreground) }

.burst { position: absolute; inset: 0; z-index: -1; pointer-events: none }

.burst span {
  position: absolute;
  inset: 48% 48.7%;
  border-radius: 80% 10% 80% 10%;
  background: var(--petal);
  opacity: 0;
}

@media (prefers-reduced-motion: no-preference) {
  .burst span { animation: fly 1.7s ease-out }
}

@keyframes fly {
  from { transform: translateY(-850%); opacity: 1 }
  70% { opacity: 1 }
  to { transform: translateY(-1500%) rotate(260deg) }
}
