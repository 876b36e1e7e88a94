.selected { fill: #f7c33188; stroke: #f7c331; stroke-width: 5 }
