@import "stet/look";

@palette { color: #b8322a; gray: warm }

:root {
  --font-heading: "Iowan Old Style", "Palatino Linotype", Palatino, Georgia, "Liberation Serif", serif;
  --paper: #fbf5e6;
  --pencil: #33261a;
  --paper-shadow: 0 1px 2px #3a200c55, 0 6px 16px #3a200c40;
}

/* The desk is oak: planks, two widths of grain, and the lamp's pool of light. */
body {
  color: var(--pencil);
  background:
    radial-gradient(ellipse at 35% 35%, #ffedc655, transparent 55%, #5a301040),
    repeating-linear-gradient(190deg, transparent 0 228px, #5a301038 229px 230px, transparent 232px),
    repeating-linear-gradient(190.6deg, transparent 0, #7a451516 9px, transparent 13px 31px),
    repeating-linear-gradient(189.5deg, transparent 0, #fff3d816 3px, transparent 7px 17px),
    #d6a66c;
}

.note button:not(.primary, .ghost) { background: #ecdfc0 }
.note button:not(.primary):enabled:hover { background: #e2d1a9 }

h2 { font-family: var(--font-heading) }

dialog { max-width: calc(100vw - 1rem); background: var(--paper) }
dialog.confirm { overflow-wrap: anywhere }
.dialog-title { display: flex; align-items: center; gap: .75rem }
.dialog-title h2 { margin: 0 auto 0 0; font-size: 1.5rem }

.note { position: relative; padding: .85rem 1rem; border-radius: 4px; background: var(--paper); box-shadow: var(--paper-shadow) }

/* Each face has a tint for its paper, and an ink for its print and its stamp. */
.face-red { --tint: #fb8a94; --ink: #b81f3c }
.face-orange { --tint: #ffb163; --ink: #c2560a }
.face-yellow { --tint: #ffe66e; --ink: #9a7a00 }
.face-green { --tint: #a0dd86; --ink: #2b7a2c }
.face-blue { --tint: #85c9fa; --ink: #1a5fb0 }
.face-violet { --tint: #c9a9fa; --ink: #6a39b8 }

@media (prefers-reduced-motion: reduce) {
  * { animation: none !important; transition: none !important }
}
