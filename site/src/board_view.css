.cabinet {
  position: relative;
  overflow: hidden;
  padding: 1.6%;
  border-radius: 14px;
  background: linear-gradient(135deg, #6b4226, #3d2414 45%, #55331c 70%, #2e1a0e);
  box-shadow: inset 0 1px 0 #ffffff30, 0 18px 50px #000a;
}

svg {
  display: block;
  width: 100%;
  height: auto;
  border-radius: 6px;
  background: radial-gradient(circle at 50% 30%, #26362f, #111a17 85%);
  box-shadow: 0 0 0 2px #a9853c, inset 0 0 50px #000a;
  touch-action: none;
  user-select: none;
  -webkit-user-select: none;
}

.holding, .holding :global(*) { cursor: grabbing !important }

/* These are drawn where the panels are going, so they wait for the panels to get there. */
svg :global(.crossing), svg :global(.overrun), svg :global(.ring) { transition: opacity 0.15s }
.gliding :global(.crossing), .gliding :global(.overrun), .gliding :global(.ring) { opacity: 0; transition: none }
