.slip {
  grid-area: slip;
  display: grid;
  grid-template-columns: 1fr auto;
  align-items: center;
  gap: .45rem;
  border: 6px solid transparent;
  padding: .6rem .75rem .75rem;
  background:
    linear-gradient(var(--paper) 0 0) padding-box,
    repeating-linear-gradient(135deg, #d53a30 0 12px, var(--paper) 0 20px, #38589a 0 32px, var(--paper) 0 40px) border-box;
}

p, h2, ul { margin: 0 }
hgroup p { font-size: .72rem; letter-spacing: .12em; text-transform: uppercase }
h2 { font-size: 1.4rem; line-height: 1.1; overflow-wrap: anywhere; white-space: pre-wrap }
.brief { grid-column: span 2; font-size: .92rem; line-height: 1.35 }
.unsaved { color: #a8231c; font-weight: 600 }

.postmark {
  display: grid;
  place-content: center;
  width: 4.6rem;
  height: 4.6rem;
  border: 4px double;
  border-radius: 50%;
  color: #38589a;
  line-height: 1;
  text-align: center;
  rotate: 9deg;
}
.postmark small { color: inherit; font-size: .68rem; line-height: 1 }
.count { font: 700 1.7rem/1 var(--font-heading) }

ul { grid-column: span 2; display: grid; grid-template-columns: repeat(auto-fit, minmax(7.8rem, 1fr)); gap: .45rem .2rem; padding: 0 }
li { display: grid; grid-template-columns: auto 1fr; column-gap: .35rem; align-content: start; margin: 0; line-height: 1.2 }
li svg { grid-row: span 2; width: 2.1rem; border-radius: 3px; background: var(--tint) }
.request { font-size: .8rem; font-weight: 600 }
.state { font-size: .72rem; line-height: 1.2 }
.placed .state { color: #1d7431; font-weight: 600 }
.spoiled .state { color: #a8231c; font-weight: 600 }

@media (max-width: 960px), (max-height: 540px) {
  .slip { gap: .25rem; padding: .35rem .5rem; border-width: 4px }
  h2 { font-size: 1.15rem }
  .brief { font-size: .82rem }
  .postmark { grid-auto-flow: column; align-items: center; gap: .4rem; width: auto; height: auto; padding: .1rem .5rem; border-radius: 6px; rotate: 2deg }
  .count { font-size: 1.2rem }
  ul { grid-template-columns: repeat(auto-fit, minmax(6.6rem, 1fr)); gap: .2rem }
  li svg { width: 1.8rem }
  .request { font-size: .72rem }
  .state { font-size: .68rem }
}

/* The slip is a scroll away, so its postmark goes in the corner that the tilted mat leaves free. */
@media (orientation: landscape) and (max-height: 540px), (orientation: landscape) and (max-height: 640px) and (max-width: 960px) {
  .slip { z-index: 1; grid-template-columns: 1fr 0 }
  .postmark { position: fixed; bottom: .5rem; left: .5rem; background: var(--paper) }
}
