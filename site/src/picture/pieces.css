.shadows { fill: #04181a; opacity: .32 }
.leaf { fill: var(--tint); stroke: #fffaf0; stroke-width: 2.5; stroke-linejoin: round }
.inside .leaf { fill: color-mix(in srgb, var(--tint) 78%, #fffaf0) }
.see-through .paper, .on-stamp { opacity: .55; transition: opacity .4s }
