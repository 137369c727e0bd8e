.help { width: min(50rem, 96vw); max-width: none }
.help header { display: flex; align-items: center; justify-content: space-between }
.help h2 { font-size: 1.5rem }
.help > p { margin-top: 0.8rem }

.lessons { display: grid; grid-template-columns: repeat(auto-fit, minmax(12rem, 1fr)); gap: 1.2rem; margin: 1rem 0 }
.lessons svg { display: block; width: 100%; max-width: 14rem; margin: 0 auto 0.4rem }
.help > h3 { margin-top: 1.2rem }
.help h3 { color: var(--gold); font-size: 1.1rem }

.keys { display: block; columns: 12rem 3; column-gap: 2rem; margin-top: 1rem; font-size: 0.88rem }
