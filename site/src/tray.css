.tray { grid-area: tray; position: relative; display: flex; justify-content: center; gap: clamp(.2rem, .5vw, .5rem) }

button {
  flex: 0 1 6.5rem;
  min-width: 0;
  display: grid;
  justify-items: center;
  justify-content: stretch;
  gap: 0;
  padding: .5rem .25rem .35rem;
  border-radius: 4px;
  background: var(--paper);
  box-shadow: var(--paper-shadow);
  line-height: 1.25;
  transition: translate .15s, opacity .15s;
}

button:enabled:hover { translate: 0 -3px }
button:disabled { opacity: .7 }
button.no-way { background: #e6cfa8; box-shadow: none }
button.no-way rect { fill: none; stroke: #9a8463 }
button[aria-pressed=true] { translate: 0 -6px; opacity: 1; background: #27585a; color: #fffaf0 }
button[aria-pressed=true] rect { fill: #fffaf0; stroke: #27585a }

b { margin-top: .25rem; font: 600 clamp(.7rem, 1.2vw, .95rem) var(--font-heading) }
small { min-height: 1lh; color: inherit; font-size: .72rem; white-space: nowrap }

.net { width: 100%; max-width: 3.9rem }
rect { fill: #fff; stroke: #5b4a36; stroke-width: 1 }

@media (max-width: 640px), (orientation: landscape) and (max-height: 540px), (orientation: landscape) and (max-height: 640px) and (max-width: 960px) {
  .tray { flex-wrap: wrap; gap: .3rem }
  button { flex-basis: calc(100% / 6 - .26rem); padding: .3rem .1rem .2rem }
  button[aria-pressed=true] { translate: none }
  b { margin: 0; font-size: .75rem }
  small { font-size: .65rem }
  .net { max-width: 2.5rem }
}

@media (orientation: landscape) and (max-height: 640px) and (max-width: 800px) { b { font-size: .62rem } }
