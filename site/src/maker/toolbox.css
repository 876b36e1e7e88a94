.toolbox { grid-area: tray; position: relative; display: flex; justify-content: center; gap: clamp(.2rem, .5vw, .5rem) }
.toolbox button {
  flex: 0 1 6.5rem;
  min-width: 0;
  display: grid;
  justify-items: center;
  justify-content: stretch;
  gap: .15rem;
  padding: .4rem 0 .3rem;
  border-radius: 4px;
  background: var(--paper);
  box-shadow: var(--paper-shadow);
}
.toolbox button[aria-pressed=true] { background: #27585a; color: #fffaf0 }
.toolbox :global(svg) { width: 2.6rem; height: 2.6rem; stroke-width: 1.25 }
b { font: 600 clamp(.7rem, 1.2vw, .95rem) var(--font-heading) }

.postage { display: grid; gap: .35rem }
.postage div { display: grid; grid-template-columns: repeat(6, minmax(0, 1fr)); gap: .3rem }
.postage div button.plain.plain { display: grid; place-content: center; height: 2.3rem; padding: 0; border-radius: 6px; background: var(--tint, #ecdfc0) }
.postage button[aria-pressed=true] { box-shadow: inset 0 0 0 3px #27585a }
.postage svg { width: 1.8rem; height: 1.8rem }
.arrow { fill: none; stroke: var(--pencil); stroke-width: 2.5; stroke-linecap: round; stroke-linejoin: round }
label { grid-column: span 2; display: flex; align-items: center; justify-content: center; gap: .3rem; margin: 0 }

@media (max-width: 640px), (orientation: landscape) and (max-height: 540px), (orientation: landscape) and (max-height: 640px) and (max-width: 960px) {
  .toolbox { gap: .15rem }
  .toolbox button { flex: 1 1 auto; padding: .2rem 0 }
  .toolbox :global(svg) { width: 1.8rem; height: 1.8rem }
  b { font-size: .68rem }
  label { font-size: .85rem }
}
