aside { display: flex; flex-direction: column; gap: var(--panel-gap, 0.6rem); container-type: inline-size; }
ul { margin: 0; padding: 0; list-style: none; outline: none; }
small { display: block; color: var(--muted-foreground); }

/* A button that's scrolled into view stays clear of whatever covers the top of the panel. */
aside :global(button) { scroll-margin-top: var(--panel-hidden-top, 0); }

.tools { display: flex; flex-wrap: wrap; justify-content: space-between; }

/* A ladder's size runs under the name and the count, so it fits on one line beside two buttons. */
.crew li {
  display: grid;
  grid-template: "icon name count . ." auto "icon size size . ." auto / auto 1fr auto auto auto;
  align-items: center;
  column-gap: 0.6rem;
  margin: 0;
  padding: 0.3rem 0;
  border-top: 1px solid var(--panel);
  line-height: 1.2;
}

.crew li > :global(svg) { grid-area: icon; }
.crew strong { grid-area: name; }
.crew small { grid-area: size; }
.crew button { grid-row: span 2; }
.crew .idle > :global(svg) { opacity: 0.55; }
.count { grid-area: count; color: var(--muted-foreground); white-space: nowrap; }
.count b { color: var(--foreground); font: 700 1.25rem / 1 var(--font-heading); }

section { padding-top: 0.7rem; border-top: 1px solid var(--panel); }
h3 { margin: 0 0 0.4rem; font-size: 1.1rem; font-style: italic; font-weight: 400; }

.heights { display: grid; grid-template-columns: repeat(3, minmax(0, 1fr)); align-items: end; }
.heights li { display: grid; justify-items: center; margin: 0; line-height: 1.3; }
.heights strong::first-letter { text-transform: uppercase; }

.side-view { width: 6rem; max-width: 100%; fill: none; stroke: #a5763c; stroke-width: 2; stroke-linejoin: round; }
.ground { stroke: var(--reach); stroke-width: 5; stroke-linecap: round; }

/* Beside the board on a small phone, a row has no room for its count on the same line. */
@container (width < 17rem) {
  .crew li {
    grid-template: "icon name . ." auto "icon count . ." auto "size size size size" auto / auto 1fr auto auto;
    column-gap: 0.3rem;
  }

  .heights { gap: 0.3rem; font-size: 0.85rem; text-align: center; text-wrap: balance; }
}
