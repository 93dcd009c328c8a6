/* A window gets just one of four layouts: wide, stacked, sideways or cramped. Each places the
   board, the advice and the panel by the classes that app.stet gives them. What's inside those is
   in their own sheets, which read the variables that a layout may set here.

   --board-aspect is the picture's width over its height, and app.stet takes it from drawing.stet. */

.page { margin-inline: auto; outline: none; }

.top { display: flex; align-items: center; gap: 0.25rem; }
h1 { margin: 0 auto 0 0; line-height: 1; }
h1 em { color: var(--primary-text); font-weight: 400; }

/* With forced colors, a pressed button's icon can be seen only on its own background. */
@media (forced-colors: none) {
  .top [aria-pressed]:not(:hover) { background: none; }
}

.title p { margin: 0; color: var(--muted-foreground); line-height: var(--title-leading, 1.35); }
.caption { display: flex; align-items: baseline; gap: 0.5rem; font-size: 0.8rem; font-weight: 600; }
.caption span { color: var(--primary-text); }
h2 { margin: 0; line-height: 1.15; }

/* Wide: the board is as large as it can be with the advice under it, and the rest is beside them. */
@media (width > 40rem) and (height > 33rem) and ((width > 64rem) or (orientation: landscape)) {
  .page {
    --board-width: max(30rem, (100dvh - 9.5rem) * var(--board-aspect));
    max-width: calc(var(--board-width) + 26rem);
    padding: 0 1.5rem 0.5rem;
  }

  .top { min-height: 4rem; }
  h1 { font-size: 1.6rem; }
  h2 { margin-bottom: 0.2rem; font-size: 1.9rem; }

  main { display: grid; grid-template: "play title" auto "play panel" 1fr / minmax(0, 1fr) 21rem; gap: 1rem 2rem; }
  .play-area { grid-area: play; }
  .title { grid-area: title; }
  .panel-place { grid-area: panel; }
  .board-place { width: 100%; }
  .advice-place { margin-top: 0.7rem; }
}

/* Stacked: an upright phone or tablet, or any narrow window that isn't sideways, has one column. */
@media (width <= 64rem) and (orientation: portrait), (width <= 40rem) and (height > 33rem), (width < 27rem) {
  .page { max-width: 50rem; padding: 0 0.6rem 1.5rem; }
  .top { min-height: 4rem; }
  h1 { font-size: 1.15rem; }
  h2 { margin-bottom: 0.2rem; font-size: 1.4rem; }

  main { display: grid; grid-template-columns: minmax(0, 1fr); gap: 0.75rem; }
  .board-place { width: 100%; max-width: calc(100dvh * var(--board-aspect)); margin-inline: auto; }
  .advice-place { margin-top: 0.7rem; }

  /* In a squat window the board can fill the screen, and leave nothing else to swipe on. */
  @media (aspect-ratio >= 4 / 5) {
    .page { --swipe-on-grass: pan-y; }
  }
}

/* The last two layouts share these. A phone on its side has no room under the board, so the advice
   goes beside it, and both stay on the screen. */
@media (height <= 33rem) and (width >= 27rem) and (orientation: landscape) {
  .page {
    --main-height: calc(100dvh - 3rem);
    --board-width: min(var(--main-height) * var(--board-aspect), 100vw - var(--beside-board));
    --title-leading: 1.25;
    --advice-height: 3.1rem;
    --panel-gap: 0.25rem;
    --scorecard-padding: 0.2rem 0.5rem;
    padding: 0 0.6rem 0.5rem;
  }

  .top { height: 2.5rem; }
  h1, h2 { font-size: 1.15rem; }
  .title p { font-size: 0.8rem; }

  main { height: var(--main-height); }
  .play-area { display: contents; }

  /* A long, low window keeps the panel near the board. */
  @media (width > 40rem) {
    .page { max-width: calc(var(--board-width) + 26rem); }
  }
}

/* Sideways: only the panel scrolls. */
@media (20rem <= height <= 33rem) and (width >= 40rem) {
  .page { --beside-board: 21.5rem; }

  main {
    display: grid;
    grid-template: "board title" auto "board advice" auto "board panel" minmax(0, 1fr) / var(--board-width) minmax(0, 1fr);
    gap: 0.35rem 0.75rem;
  }

  .board-place { grid-area: board; width: 100%; }
  .title { grid-area: title; }
  .advice-place { grid-area: advice; }
  .panel-place { grid-area: panel; overflow-y: auto; }
}

/* Cramped: on a small phone, or with a large font, the title scrolls with the panel, under the
   advice. The board stays put in a gutter beside them, so a swipe on its grass scrolls them too. */
@media (height <= 33rem) and (width >= 27rem) and (orientation: landscape) and ((width < 40rem) or (height < 20rem)) {
  .page {
    --beside-board: 15.5rem;
    --board-height: calc(var(--board-width) / (var(--board-aspect)));
    --gutter: calc(var(--board-width) + 0.5rem);
    --swipe-on-grass: pan-y;
    --board-shadow: none;
    --advice-gap: 0.4rem;
    --advice-padding: 0.5rem;
    --panel-hidden-top: 45dvh;
  }

  main { display: flex; flex-direction: column; padding-left: var(--gutter); overflow-y: auto; }
  .board-place, .advice-place { position: sticky; top: 0; z-index: 1; order: -1; flex: none; }
  .title { margin-block: 0.35rem; }

  /* These margins move the board into the gutter, and give back its height in the column. */
  .board-place { width: var(--board-width); margin: 0 0 calc(-1 * var(--board-height)) calc(-1 * var(--gutter)); }
}
