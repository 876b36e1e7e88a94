.shadow { fill: #04181a; opacity: .32 }
.airmail { fill: none; stroke-width: 6; stroke-dasharray: 9 19 }

.pin-body { transform-origin: 0 13px }
.in-the-way { filter: drop-shadow(0 0 3px #fff) drop-shadow(0 0 8px #ffd9a0); animation: wobble .5s }
@keyframes wobble { 25% { rotate: 12deg } 55% { rotate: -9deg } 80% { rotate: 4deg } }

.lid { transform-origin: 0 -22px; transition: scale .35s }
.sealed .lid { scale: 1 -1 }
.wax { animation: press .25s .3s backwards }
@keyframes press { from { scale: 3; opacity: 0 } }
