.panel { --face: #efe2c2; --ink: #35271a; cursor: grab }
.back { --face: #39445c; --ink: #f0dcae }
.cluster-1 { --face: #a5dccb }
.cluster-1.back { --face: #14504a }
.cluster-2 { --face: #dfbde6 }
.cluster-2.back { --face: #4b2658 }

polygon { stroke-linejoin: round }
.shadow { fill: #0006; stroke: #0003; stroke-width: 22; transform: translate(7px, 14px) }
.rim { fill: url(#brass); stroke: #5b4114; stroke-width: 3 }
.face { fill: var(--face); stroke: #0007; stroke-width: 3 }
.sheen { fill: url(#sheen) }
.screw { fill: #b08a3e; stroke: #0008; stroke-width: 2 }
.socket { fill: #0c0907; stroke: #e2c070; stroke-width: 7 }

text { fill: var(--ink); text-anchor: middle; dominant-baseline: central; font-weight: 700 }
.letter { font-family: var(--font-heading); font-size: 68px }
.side { font-size: 28px; opacity: 0.75 }
