/* The shifts are a strip of signal lamps. */
nav {
  display: flex;
  padding: 0.25rem;
  border: 1px solid #4b3820;
  border-radius: 8px;
  background: #0e0a07;
}

nav button {
  display: grid;
  flex: auto;
  justify-items: center;
  gap: 0.25rem;
  padding: 0.4rem 0 0.25rem;
  border-radius: 5px;
  color: var(--muted-foreground);
  font-size: 0.64rem;
  white-space: nowrap;
}

nav button:hover { background: #ffffff10 }
nav button[aria-current=true] { background: #e8c46f24; color: var(--brass); font-weight: 700 }

i {
  width: 1.05rem;
  height: 1.05rem;
  border: 2px solid #9a7835;
  border-radius: 50%;
  background: radial-gradient(circle at 35% 30%, #4d4032, #17110d);
}

[aria-current=true] i { background: radial-gradient(circle at 35% 30%, #fff3c4, #f0a020); box-shadow: 0 0 10px #f0a020 }
.cleared i { background: radial-gradient(circle at 35% 30%, #e3ffe6, #2fb45e); box-shadow: 0 0 10px #2fb45e }

.briefing { padding: 0.8rem 0.9rem; border: 1px solid #4b3820; border-radius: 8px; transition: background-color 0.5s }
.briefing.won { border-color: #5da874; background: #1b3324 }
h2 { color: inherit; font-size: 1.3rem }
p { margin: 0.3rem 0 0.7rem; font-size: 0.92rem }
.row { --gap: 0.4rem }
.row .ghost { padding-inline: 0.5rem }
.dealer { display: grid; grid-template-columns: repeat(3, 1fr); gap: 0.3rem; width: 100% }
.dealer small { grid-column: 1 / -1; color: var(--muted-foreground) }
.dealer button { padding-inline: 0 }
#best { color: var(--brass); font-size: 0.82rem }
