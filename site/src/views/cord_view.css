.cord, .crossing, .overrun { pointer-events: none }
polyline { fill: none; stroke-linecap: round }

.cord { --cloth: hsl(var(--hue) 32% 54%) }
.cord.clear { --cloth: hsl(var(--hue) 85% 64%) }
.glow { stroke: var(--cloth); stroke-width: 40; opacity: 0; transition: opacity 0.3s }
.clear .glow { opacity: 0.13 }
.casing { stroke: #090705; stroke-width: 20 }
.picked .glow { stroke: #fff6dc; stroke-width: 34; opacity: 0.4 }
.cloth { stroke: var(--cloth); stroke-width: 14; transition: stroke 0.3s }
.weave { stroke: #0003; stroke-width: 14; stroke-linecap: butt; stroke-dasharray: 4 9 }
.voice { stroke: #fffdf0; stroke-width: 8; stroke-dasharray: 14 146; animation: speak 1.3s linear infinite }
.sleeve { stroke: #17110b; stroke-width: 27 }
.shank { stroke: #c9a24e; stroke-width: 18 }
.lamp { fill: #3a2c17; stroke: #17110b; stroke-width: 3; transition: fill 0.3s }
.clear .lamp { fill: #fff3b8 }

.crossing path { fill: #fff1d0; stroke: var(--tangle); stroke-width: 4; animation: crackle 0.9s steps(2) infinite }
.overrun { stroke: var(--tangle); stroke-width: 36; opacity: 0.8 }

@keyframes speak { to { stroke-dashoffset: -160 } }
@keyframes crackle { to { transform: rotate(45deg) scale(0.75) } }

@media (prefers-reduced-motion: reduce) {
  .voice { display: none }
  .crossing path { animation: none }
}
