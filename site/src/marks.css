.dot { fill: #e9f7ee; opacity: .6 }

.flap rect { fill: var(--tint); fill-opacity: .82; stroke: #fffaf0; stroke-width: 2.5; stroke-dasharray: 9 7 }
.refused .flap rect { fill-opacity: .3; stroke: #ff6a58; stroke-width: 4 }

.track { stroke: #fff; stroke-width: 6; stroke-linecap: round; stroke-dasharray: 0 12 }
.landing { fill: #f8b7b633; stroke: #f8b7b6; stroke-width: 3; stroke-dasharray: 8 6 }
.sight { fill: none; stroke: #fff; stroke-width: 7; stroke-linecap: round; stroke-linejoin: round }

.verdict { fill: #23863a; stroke: #fff; stroke-width: 3; stroke-linecap: round }
.verdict.wrong { fill: #c9281e }

.beneath { fill: #fff5; stroke: #33261a88; stroke-width: 2.5; stroke-dasharray: 6 5 }
.wire-cube { fill: #ffffff26; stroke: #fff; stroke-width: 2.5; stroke-linejoin: round; filter: drop-shadow(0 0 2px #04181a); animation: appear .2s }
.wire-cube path { vector-effect: non-scaling-stroke }
@keyframes appear { from { opacity: 0 } }

.trail { opacity: .3; transition: opacity 1.5s }
.trail.finished { opacity: 1 }
.trail path { fill: none; stroke: #fffaf0; stroke-width: 4; stroke-linecap: round; stroke-dasharray: 10 12 }
.stop circle { fill: #fffaf0; stroke: #d53a30; stroke-width: 4 }
.stop text { fill: #38589a; font: 700 30px var(--font-heading); text-anchor: middle }
