.halo { --tint: #5fe0c0; opacity: 0.14; cursor: move; transition: opacity 0.2s }
.halo-2 { --tint: #dd9bf0 }
.halo:hover, .halo.selected { opacity: 0.27 }
.halo circle { fill: var(--tint) }
.halo polyline { stroke: var(--tint); stroke-width: 56; stroke-dasharray: 26 14; pointer-events: none }

.ring { fill: none; cursor: alias }
.band { stroke: #e8c46f38; stroke-width: 34 }
.knurl { stroke: var(--brass); stroke-width: 14; stroke-dasharray: 1 2 }
.knob { fill: url(#brass); stroke: #2a1c08; stroke-width: 4 }
.ring path { stroke: #2a1c08; stroke-width: 5; stroke-linecap: round; stroke-linejoin: round }
