.receipt {
  grid-area: controls;
  align-self: end;
  display: grid;
  grid-template-columns: auto 1fr;
  align-items: center;
  gap: .6rem;
  animation: arrive .35s;
}
@keyframes arrive { from { translate: 0 1rem; opacity: 0 } }

.trophy { width: 8rem }
h2 { margin: 0 0 .25rem; font-size: 1.7rem; font-style: italic }
h2 + .stars { font-size: 1.6rem }
p, ol, footer { grid-column: span 2; margin: 0; text-align: center }
p { font-size: .92rem }

ol { display: flex; flex-wrap: wrap; justify-content: center; gap: .3rem; padding: 0 }
li { display: grid; width: 3.2rem; margin: 0 }

footer { display: flex; gap: .4rem }
footer button { flex: 1; min-height: 2.6rem }

.stars { display: inline-flex; color: #b7a785 }
.stars span { display: flex }
.earned { color: #b77a08 }
.earned :global(svg) { fill: #f7c331 }

@media (orientation: landscape) and (max-height: 540px), (orientation: landscape) and (max-height: 640px) and (max-width: 960px) {
  .trophy { width: 4.5rem }
}
