.meter { display: grid; grid-template-columns: 6.3rem 1fr; align-items: center; gap: 0.1rem 0.8rem }
svg { grid-area: 1 / 1 / span 2; width: 100% }
.dial { fill: #efe2c2; stroke: #b98f3c; stroke-width: 6; stroke-linejoin: round; transition: fill 0.4s }
.clear .dial { fill: #dcf5c9 }
.quiet, .noisy { fill: none; stroke-width: 12 }
.quiet { stroke: #2c9a56 }
.noisy { stroke: #b23a24; stroke-dasharray: 3 8 }
text { fill: #6f5428; font-size: 17px; letter-spacing: 2px; text-anchor: middle }
.needle { fill: #20160d; transition: rotate 0.5s cubic-bezier(0.3, 1.6, 0.5, 1) }
circle { fill: #b98f3c; stroke: #20160d; stroke-width: 2 }

p { margin: 0; font: 1.1rem/1 var(--font-heading); white-space: nowrap }
#tangle-count { grid-area: 1 / 2 }
#effort { grid-area: 3 / 1; color: var(--muted-foreground); font: 0.78rem var(--font-sans); text-align: center }
strong { color: #ff8a6e; font-size: 2.2rem; font-variant-numeric: lining-nums tabular-nums }
.clear strong { color: #8fe3a2 }
ul { grid-area: 2 / 2 / span 2; margin: 0; padding: 0; color: var(--muted-foreground); font-size: 0.82rem; list-style: none }
li { margin: 0; white-space: nowrap }
i { display: inline-block; width: 1.1rem; margin-right: 0.25rem; vertical-align: middle }
.spark::before { content: "✸"; color: var(--tangle); font-style: normal }
.scorch { height: 0.4rem; width: 0.9rem; margin-right: 0.45rem; border-radius: 1rem; background: var(--tangle) }

@media (prefers-reduced-motion: reduce) {
  .needle { transition: none }
}
