.border { fill: #2d6365; stroke: #cfe9dd99; stroke-width: 3 }
.line { stroke: #cfe9dd55; stroke-width: 2 }
text { fill: #d8eee3; font: 600 22px var(--font-sans); text-anchor: middle }

.handwriting { fill: none; stroke: #38589a77; stroke-width: 2 }
.coffee { fill: none; stroke: #5a301038; stroke-linecap: round }
.wire { fill: none; stroke: #eef1f3; stroke-width: 4; stroke-linecap: round; filter: drop-shadow(2px 2px 0 #3a200c66) }
