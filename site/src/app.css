/* The board is as wide as it can be while it and the line of advice still fit the window. */
.page {
  --board-width: max(30rem, (100dvh - 9.5rem) * 14 / 11);
  max-width: calc(var(--board-width) + 26rem);
  margin-inline: auto;
  padding: 0 1.5rem 0.5rem;
  outline: none;
}

.top { display: flex; align-items: center; gap: 0.25rem; min-height: 4rem; }
.top [aria-pressed]:not(:hover) { background: none; }
h1 { margin: 0 auto 0 0; font-size: 1.6rem; line-height: 1; }
h1 em { color: var(--primary-text); font-weight: 400; }

main {
  display: grid;
  grid-template: "field title" auto "field panel" 1fr / minmax(0, 1fr) 21rem;
  gap: 1rem 2rem;
}

.play-area { grid-area: field; }
.title { grid-area: title; }
.title p { margin: 0; color: var(--muted-foreground); line-height: 1.35; }
.caption { display: flex; align-items: baseline; gap: 0.5rem; font-size: 0.8rem; font-weight: 600; }
.caption span { color: var(--primary-text); }
h2 { margin: 0 0 0.2rem; font-size: 1.9rem; line-height: 1.15; }

@media (max-width: 40rem), (max-width: 64rem) and (orientation: portrait) {
  .page { max-width: 50rem; padding: 0 0.6rem 1.5rem; }
  h1 { font-size: 1.15rem; }
  h2 { font-size: 1.4rem; }
  main { grid-template: "title" "field" "panel" / minmax(0, 1fr); gap: 0.75rem; }
}
