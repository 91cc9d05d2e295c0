.cabinet {
  position: relative;
  padding: 1.6%;
  border-radius: 14px;
  background: linear-gradient(135deg, #6b4226, #3d2414 45%, #55331c 70%, #2e1a0e);
  box-shadow: inset 0 1px 0 #ffffff30, 0 18px 50px #000a;
  transition: box-shadow 0.8s;
}

/* The pegboard is behind the drawing and not in it, so that a move doesn't repaint it. */
.cabinet::before {
  content: "";
  position: absolute;
  inset: 1.6%;
  border-radius: 6px;
  background:
    radial-gradient(circle, #00000059 9%, transparent 14%) 0 0 / 4% 4%,
    radial-gradient(circle at 50% 30%, #26362f, #111a17 85%);
  box-shadow: 0 0 0 2px #a9853c, inset 0 0 50px #000a;
}

svg {
  display: block;
  width: 100%;
  height: auto;
  will-change: transform;
  touch-action: none;
  user-select: none;
  -webkit-user-select: none;
}

.holding, .holding :global(*) { cursor: grabbing !important }

.tracing :global(.cord:not(.picked)) { opacity: 0.3 }

/* These are drawn where the panels are going, so they wait for the panels to get there. */
svg :global(.crossing), svg :global(.overrun), svg :global(.ring) { transition: opacity 0.15s }
.gliding :global(.crossing), .gliding :global(.overrun), .gliding :global(.ring) { opacity: 0; transition: none }

.won { box-shadow: inset 0 1px 0 #ffffff30, 0 0 70px #ffcf6659 }

/* The plaque is announced in the middle, and then goes up to the frame, out of the way. */
.plaque {
  position: absolute;
  top: -0.6em;
  left: 50%;
  margin: 0;
  padding: 0.15em 1em;
  border-radius: 0.3em;
  background: linear-gradient(#f6dd94, #c4983f);
  box-shadow: 0 3px 14px #000b;
  color: #2a1c08;
  font: italic 700 clamp(0.8rem, 3vw, 1.1rem) var(--font-heading);
  white-space: nowrap;
  translate: -50% 0;
  pointer-events: none;
  animation: announce 2.2s ease-in-out;
}

@keyframes announce {
  0% { top: 47%; scale: 1.6; opacity: 0 }
  15%, 70% { top: 47%; scale: 2.3; opacity: 1 }
}

@media (prefers-reduced-motion: reduce) {
  .plaque { animation: none }
}
