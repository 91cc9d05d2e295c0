.calls { display: flex; flex-direction: column; gap: 0.6rem; min-height: 0 }
header { display: flex; align-items: baseline; justify-content: space-between }
h2 { font-size: 1.25rem; color: var(--brass) }
header p { color: var(--muted-foreground); font-variant-numeric: tabular-nums }

ol {
  position: relative;
  display: grid;
  align-content: start;
  margin: 0;
  padding: 0;
  overflow-y: auto;
  list-style: none;
  scrollbar-width: thin;
}

li { margin: 0; padding-bottom: 0.45rem }

/* A tangled call is a dark slot, and a clear one is a slip of paper. */
.call {
  padding: 0.45rem 0.7rem 0.5rem;
  border-left: 6px solid hsl(var(--hue) 26% 45%);
  border-radius: 4px;
  background: #ffffff0b;
  color: #b3a58e;
  transition: background-color 0.4s, color 0.4s, border-color 0.4s;
}

.call.clear { border-color: hsl(var(--hue) 80% 55%); background: #f1e6cb; color: #2b2116 }

h3 {
  display: flex;
  justify-content: space-between;
  gap: 0.5rem;
  margin-bottom: 0.15rem;
  color: inherit;
  font: 700 0.68rem/1.5 var(--font-sans);
  letter-spacing: 0.07em;
  text-transform: uppercase;
}

.clear h3 { color: #6f5428 }
.ends { align-self: start; padding: 0 0.3rem; border-radius: 3px; white-space: nowrap }
.picked .ends { background: var(--brass); color: #2a1c08 }
.call p { margin: 0; font: 0.93rem/1.3 var(--font-heading) }
.call .reply { padding-left: 0.9rem; font-style: italic }
.call div { filter: blur(1.1px); opacity: 0.5; transition: filter 0.4s, opacity 0.4s }
.clear div { filter: none; opacity: 1 }

/* Where the list is beside the board, the earpiece is only for screen readers. */
@media (min-width: 1021px) {
  .earpiece { position: absolute; width: 1px; height: 1px; overflow: hidden; clip-path: inset(50%) }
}

.earpiece:empty { position: absolute }
