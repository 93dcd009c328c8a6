.gallery { width: 62rem; max-width: calc(100vw - 1rem); background: var(--background); }

header { display: flex; align-items: center; gap: 1rem; }
header p { flex: 1; margin: 0; }
h2 { flex: none; margin: 0; font-size: 1.5rem; }

.tiles {
  display: grid;
  grid-template-columns: repeat(auto-fill, minmax(min(9rem, 28%), 1fr));
  gap: 1rem 0.8rem;
  margin: 0.75rem 0 1.25rem;
}

.trails {
  display: grid;
  grid-template-columns: repeat(auto-fit, minmax(min(17rem, 100%), 1fr));
  gap: 1rem 0.8rem;
  margin: 0.75rem 0 1.25rem;
}

.trail { display: grid; grid-template-columns: 1fr 1fr; gap: 0.8rem; }
.trail h3 { margin: 0; font-size: 1.15rem; }
.trail strong span { white-space: nowrap; }
.trail button { margin-top: 0.5rem; }

.tile { display: flex; flex-direction: column; align-items: stretch; justify-content: start; gap: 0; color: inherit; text-decoration: none; }
.thumbnail { aspect-ratio: var(--board-aspect); margin-bottom: 0.3rem; border-radius: 10px; transition: scale 150ms; }
.tile:hover .thumbnail { scale: 1.04; }
.tile[aria-current] .thumbnail { outline: 3px solid var(--primary); outline-offset: 2px; }
circle { fill: var(--reach); }

.unknown { display: grid; place-items: center; background: #3d6b3a; color: #bdd487; }
.unknown :global(svg) { width: 40%; height: auto; }

/* The outline marks the open orchard, whose name couldn't be read on the look's highlight. */
@media (forced-colors: active) {
  .tile[aria-current] { forced-color-adjust: auto; background: none; }
}
