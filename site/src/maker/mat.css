.selected { fill: #f7c33188; stroke: #f7c331; stroke-width: 5 }
.mat { outline: none }
.mat:not(:focus) :global(.sight) { opacity: 0 }

@media (max-width: 960px) and (orientation: portrait) {
  svg.mat { position: sticky; top: 0; z-index: 2; height: auto; max-height: 45dvh; overflow: hidden; border-radius: 4px; background: #d6a66c }
}
