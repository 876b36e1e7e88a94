main {
  display: grid;
  grid-template:
    "header slip" auto
    "stage slip" auto
    "stage controls" 1fr
    "tray controls" auto / minmax(0, 1fr) 19.5rem;
  gap: .5rem 1.25rem;
  min-height: 100dvh;
  padding: 1rem 1.25rem;
  overflow: clip;
  background: none;
  color: var(--pencil);
}

header { grid-area: header; z-index: 1; display: flex; align-items: center; gap: .4rem }
header button { background: var(--paper); box-shadow: var(--paper-shadow) }
header button:hover { background: #fff }
h1 { margin: 0 auto 0 0; font-size: clamp(1.1rem, 2.6vw, 2rem); font-style: italic; text-shadow: 0 1px #ffe9c299 }

@media (max-width: 960px) {
  main { grid-template: "header" "slip" "stage" "controls" "tray" / minmax(0, 1fr); align-content: start; padding: .5rem }
  .making { grid-template: "header" "stage" "tray" "controls" "slip" / minmax(0, 1fr) }
}

/* A sticky box can't leave its row of a grid, and the maker's mat has to stay in view. */
@media (max-width: 960px) and (orientation: portrait) {
  .making { display: flex; flex-direction: column }
}

/* In a short, wide window, the mat stays put and all the rest scrolls beside it. */
@media (orientation: landscape) and (max-height: 540px), (orientation: landscape) and (max-height: 640px) and (max-width: 960px) {
  main {
    grid-template: "stage header" "stage controls" "stage tray" "stage slip" 1fr / minmax(0, 1fr) clamp(16.5rem, 40vw, 19.5rem);
    align-items: start;
    gap: .4rem .5rem;
    padding: .5rem;
  }
  .making { grid-template: "stage header" "stage tray" "stage controls" "stage slip" 1fr / minmax(0, 1fr) clamp(16.5rem, 40vw, 19.5rem) }
  h1 { font-size: .95rem; line-height: 1.1 }
  .wide-only { display: none }
}
