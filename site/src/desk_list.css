.desks { width: 54rem }
.total { white-space: nowrap }
.cards { display: grid; grid-template-columns: repeat(auto-fill, minmax(min(11rem, 45%), 1fr)); gap: .5rem; margin: 0; padding: 0; outline: none }
li { display: grid; grid-template-rows: 1fr auto; margin: 0 }
h3 { margin: 1rem 0 .4rem; font-size: 1.2rem; font-family: var(--font-heading) }
.making { display: flex; flex-wrap: wrap; gap: .5rem }
.actions { display: flex; flex-wrap: wrap }
.actions > :global(button) { padding-inline: .4rem }
.empty-shelf { margin: 0 }

.desk { position: relative; display: grid; grid-template-columns: auto 1fr; align-content: start; align-items: center; gap: .2rem; padding: .4rem; border-radius: 8px; text-align: start }
.desk:hover, .desk[aria-current=true] { background: #ecdfc0 }
.map, b, .unsaved { grid-column: span 2 }
b { font: 600 .95rem/1.2 var(--font-heading); overflow-wrap: anywhere; white-space: pre-wrap }
small { font-size: .72rem; text-align: end }
.unsaved { color: #a8231c; font-size: .72rem; font-weight: 600 }
.under-way { position: absolute; top: .15rem; right: .15rem; padding: .05rem .45rem; border: 3px double; border-radius: 6px; background: var(--paper); color: #38589a; font-size: .72rem; font-weight: 600; rotate: 3deg }

.map { width: 100%; aspect-ratio: 3 / 2; border-radius: 6px; background: #2d6365 }
.tinted { fill: var(--tint); stroke: #fff; stroke-width: .1 }
.letter { fill: #fffaf0; stroke: #2d6365; stroke-width: .08 }
