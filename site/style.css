@import "stet/look";

@palette { color: #d9a941; gray: warm }

:root {
  --font-heading: "Iowan Old Style", "Palatino Linotype", Palatino, Georgia, "Liberation Serif", serif;
  --brass: #e8c46f;
  --tangle: #f5432b;
  background: #17110d;

  /* A scroll bar that came and went with the page's height would shift the board. */
  scrollbar-gutter: stable;

  /* Nor may the browser scroll to hold the briefing still as a hint comes and goes above it. */
  overflow-anchor: none;
}

/* In a window this large the page never scrolls, so the board can have that room. */
@media (min-width: 1021px) and (min-height: 46rem) {
  :root { scrollbar-gutter: auto }
}

body { background: radial-gradient(ellipse at 50% 0, #382619, #17110d 75%) no-repeat }

/* On a wide screen the board is as large as the window allows, with a column on each side. */
.exchange {
  --board: max(22rem, min(100dvh - 6.25rem, 100vw - 38rem));
  display: grid;
  grid-template-columns: minmax(15rem, 18rem) var(--board) minmax(17rem, 22rem);
  justify-content: center;
  align-content: center;
  gap: 1.5rem;
  min-height: 100dvh;
  padding: 1rem 1.25rem;
  background: none;
  color: #efe2c2;
}

h2 { font-family: var(--font-heading) }

/* The board is centered along with the desk, so the desk's height mustn't follow what's on it. In a
   window that's too short, its contents run on down the page. */
.desk { display: flex; flex-direction: column; gap: 1.2rem; min-height: min(40rem, 100dvh - 2rem); contain: size }
.guidance { display: grid; gap: 0.75rem }
.extras { margin-top: auto }
.stage { display: flex; flex-direction: column; gap: 0.75rem }

/* The list of calls scrolls, and gives up room to a hint, so neither makes the page any taller. */
.aside { display: flex; flex-direction: column; gap: 0.75rem }
.listening { display: grid; flex: 1; grid-template-rows: minmax(0, 1fr); contain: size }

.masthead h1 { color: var(--brass); font-size: 1.5rem; font-weight: 400; line-height: 1.05 }
.masthead h1 span { display: block; font-size: 3rem; font-style: italic; font-weight: 700 }
.masthead p { margin-top: 0.6rem; color: var(--muted-foreground); font-size: 0.9rem }

@media (max-width: 1020px) {
  .exchange { grid-template-columns: minmax(0, 42rem); align-content: start; gap: 0.75rem; padding: 0.75rem 0.5rem }
  .desk, .aside { display: contents }
  .masthead h1, .masthead h1 span { display: inline; font-size: 1.4rem }
  .masthead { grid-area: 1 / 1; align-self: center }
  .masthead p { display: none }
  .extras { grid-area: 1 / 1; justify-self: end }
  .guidance { order: 1 }
  .listening { order: 2; contain: none }
}

/* A small screen that's wider than it's tall has room for one column beside the board. */
@media (max-width: 1020px) and (min-width: 640px) and (orientation: landscape) {
  .exchange {
    --board: max(18rem, min(100dvh - 5.25rem, 100vw - 20rem));
    grid-template-columns: 17rem var(--board);
    grid-template-rows: repeat(5, auto) 1fr;
    column-gap: 1.25rem;
  }

  .stage { grid-area: 1 / 2 / span 6 }
  .masthead { align-self: start }
  .extras { order: 1; grid-area: auto; place-self: start; margin-top: 0 }
  .listening { grid-area: 7 / 1 / auto / -1 }
}
