.hint, .flip-mark { --advice: #6cc8ff }
.hint { position: absolute }

.hint.open {
  position: static;
  display: flex;
  align-items: start;
  padding: 0.5rem 0.2rem 0.5rem 0.7rem;
  border: 1px solid #6d5430;
  border-radius: 8px;
  background: #271c13;
}

[role=status] { display: grid; flex: 1; align-self: center; gap: 0.3rem }
p { margin: 0; font-size: 0.88rem; line-height: 1.3 }
#offer { color: #fff; font-weight: 600 }
.marking { color: var(--advice) }
button { flex: none; margin-block: -0.35rem }

.offer { pointer-events: none }
.offer polygon { fill: #0c151280; stroke: #fff; stroke-width: 13; stroke-dasharray: 30 16; stroke-linejoin: round }
.offer polyline { stroke: #fff; stroke-width: 9; stroke-dasharray: 1 22; stroke-linecap: round }
.offer text { fill: #fff; font: 700 96px var(--font-heading); text-anchor: middle; dominant-baseline: central }

.flip-mark { fill: none; stroke-linecap: round; stroke-linejoin: round; pointer-events: none }
.flip-mark polygon { stroke: var(--advice); stroke-width: 14 }
.flip-mark circle { fill: var(--advice); stroke: #0b2233; stroke-width: 5 }
.flip-mark path { stroke: #0b2233; stroke-width: 9 }
