/* The board is as wide as it can be while it and the line of advice still fit the window. */
.page {
  --board-width: max(30rem, (100dvh - 9.5rem) * 14 / 11);
  max-width: calc(var(--board-width) + 26rem);
  margin-inline: auto;
  padding: 0 1.5rem 0.5rem;
  outline: none;
}

.top { display: flex; align-items: center; gap: 0.25rem; min-height: 4rem; }
h1 { margin: 0 auto 0 0; font-size: 1.6rem; line-height: 1; }
h1 em { color: var(--primary-text); font-weight: 400; }

/* With forced colors, a pressed button's icon can be seen only on its own background. */
@media (forced-colors: none) {
  .top [aria-pressed]:not(:hover) { background: none; }
}

main {
  display: grid;
  grid-template: "field title" auto "field panel" 1fr / minmax(0, 1fr) 21rem;
  gap: 1rem 2rem;
}

.play-area { grid-area: field; }
.title { grid-area: title; }
.title p { margin: 0; color: var(--muted-foreground); line-height: 1.35; }
.caption { display: flex; align-items: baseline; gap: 0.5rem; font-size: 0.8rem; font-weight: 600; }
.caption span { color: var(--primary-text); }
h2 { margin: 0 0 0.2rem; font-size: 1.9rem; line-height: 1.15; }

@media (max-width: 40rem), (max-width: 64rem) and (orientation: portrait) {
  .page { max-width: 50rem; padding: 0 0.6rem 1.5rem; }
  h1 { font-size: 1.15rem; }
  h2 { font-size: 1.4rem; }
  main { grid-template: "title" "field" "panel" / minmax(0, 1fr); gap: 0.75rem; }

  /* Here the board can fill the screen, so a swipe on its grass has to scroll the page. */
  @media (min-aspect-ratio: 4 / 5) {
    main :global(.board) { max-width: calc(100dvh * 14 / 11); margin-inline: auto; touch-action: pan-y; }
  }
}

/* A phone on its side has no room under the board, so the advice goes beside it. Only the panel
   scrolls, which keeps the board and the advice on the screen together. */
@media (max-height: 33rem) and (min-width: 27rem) and (orientation: landscape) {
  .page { --board-width: min((100dvh - 3rem) * 14 / 11, 100vw - 21.5rem); padding: 0 0.6rem 0.5rem; }
  .top { height: 2.5rem; min-height: 0; }
  h1 { font-size: 1.15rem; }
  h2 { margin: 0; font-size: 1.15rem; }
  .title > p { font-size: 0.8rem; line-height: 1.25; }

  main {
    grid-template: "field title" auto "field advice" auto "field panel" minmax(0, 1fr) / var(--board-width) minmax(0, 1fr);
    gap: 0.35rem 0.75rem;
    height: calc(100dvh - 3rem);
  }

  .play-area { display: contents; }
  main :global(.board) { grid-area: field; touch-action: none; }
  main :global(.advice) { grid-area: advice; min-height: 3.1rem; margin: 0; }
  main :global(aside) { gap: 0.25rem; overflow-y: auto; }
  main :global(.scorecard) { padding-block: 0.2rem 0.5rem; }

  /* On a small phone, or with a large font, the title scrolls with the panel, under the advice. The
     board stays put in their margin, where a swipe on its grass scrolls them too. */
  @media (width < 40rem) or (height < 20rem) {
    .page { --board-width: min((100dvh - 3rem) * 14 / 11, 100vw - 15.5rem); }

    main {
      --margin: calc(var(--board-width) + 0.5rem);
      display: flex;
      flex-direction: column;
      gap: 0;
      padding-left: var(--margin);
      overflow-y: auto;
    }

    main :global(:is(.board, .advice)) { position: sticky; top: 0; z-index: 1; order: -1; flex: none; }

    main :global(.board) {
      width: var(--board-width);
      margin: 0 0 calc(var(--board-width) * -11 / 14) calc(var(--margin) * -1);
      box-shadow: none;
      touch-action: pan-y;
    }

    main :global(.advice) { gap: 0.4rem; padding-inline: 0.5rem; }
    main :global(aside) { overflow-y: visible; }
    main :global(aside button) { scroll-margin-top: 45dvh; }
    .title { margin-block: 0.35rem; }
  }
}
