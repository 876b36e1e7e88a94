.print { fill: none; stroke: var(--ink); stroke-width: 2.5; stroke-linejoin: round; opacity: .7 }
.tick { fill: var(--ink); stroke: none }
.motif { fill: var(--ink) }

.stamp .edge { fill: #fffdf6; stroke: #0004 }
.stamp rect { fill: var(--ink) }
.stamp .motif { fill: color-mix(in srgb, var(--tint) 55%, white) }
