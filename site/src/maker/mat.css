.selected { fill: #f7c33188; stroke: #f7c331; stroke-width: 5 }
.mat { outline: none }
.mat:not(:focus) :global(.sight) { opacity: 0 }
