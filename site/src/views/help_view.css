.buttons { display: flex; gap: 0.25rem }
.buttons button { padding-inline: 0.6rem; background: none; color: var(--muted-foreground) }
.buttons button:hover { color: var(--brass) }

.help { width: min(48rem, 100vw - 1.5rem); max-width: none; border: 1px solid #6d5430; background: #221911 }
header { display: flex; align-items: center; justify-content: space-between; gap: 1rem }
h2 { margin: 0; color: var(--brass); font-size: 1.6rem }
.pages { display: flex; flex-wrap: wrap; gap: 1rem 2.5rem; margin-top: 1rem; font-size: 0.92rem }
.pages > div { flex: 3 1 18rem }
.pages > div + div { flex: 2 1 14rem; font-size: 0.85rem }
.moves { display: block }
.moves dt { margin-top: 0.7rem; color: var(--brass); font-weight: 700 }
.moves dd { margin: 0 }

@media (max-width: 1020px) {
  .buttons span { display: none }
}
