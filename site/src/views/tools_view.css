.tools { position: relative; container-type: inline-size; display: flex; justify-content: space-between; gap: 0.5rem }
.tools div { display: flex; gap: 0.4rem }

.tools button {
  min-width: 2.9rem;
  height: 2.9rem;
  padding: 0 0.85rem;
  border: 1px solid #6d5430;
  border-radius: 8px;
  background: linear-gradient(#3a2b1d, #271c13);
  box-shadow: 0 2px 0 #000a;
  color: #efe2c2;
  font-weight: 600;
  touch-action: manipulation;
}

/* The moves are brass, like the ring that does the same job. */
.tools div:first-child button:enabled {
  border-color: #f6dd94;
  background: linear-gradient(#edcd7e, #c2953d);
  color: #2a1c08;
}

.tools button.offering { border-color: #fff; color: #fff; white-space: nowrap }
.offering :global(svg) { display: none }

.tools button:enabled:hover { filter: brightness(1.12) }
.tools button:enabled:active { box-shadow: none; translate: 0 2px }
.tools button:disabled { opacity: 0.45 }
.tools span:empty { display: none }
.tools span::first-letter { text-transform: uppercase }
.tools :global(svg) { width: 1.25rem; height: 1.25rem }

/* Under a small board, the buttons give up words so as to stay in one row. */
@container (width < 36rem) {
  .tools div { flex: auto; gap: 0.25rem }
  .tools button { flex: auto; min-width: 0; gap: 0.25rem; padding: 0 0.3rem; font-size: 0.8rem }
  .long, .tool-hint:not(.offering) span { display: none }
}

@container (width < 27rem) {
  .offering span { width: min-content; line-height: 1.1; white-space: normal }
}

@container (width < 21rem) {
  .tools button:not(.offering) span { display: none }
}
