.trail-list { width: 62rem; max-width: calc(100vw - 1rem); padding-top: 0; background: var(--background); scroll-padding-top: 4.5rem; }

header { position: sticky; top: 0; display: flex; align-items: center; gap: 1rem; margin: 0; padding: 0.9rem 0 0.6rem; background: inherit; }
h2 { flex: none; margin: 0; font-size: 1.5rem; }

.stops { display: grid; grid-template-columns: repeat(10, minmax(0, 1fr)); gap: 0.4rem; margin-top: 0.3rem; }

a {
  display: grid;
  justify-items: center;
  padding: 0.4rem 0 0.5rem;
  border-radius: var(--radius);
  background: var(--panel);
  color: inherit;
  text-decoration: none;
}

a:hover { background: var(--secondary); }
a[aria-current] { box-shadow: inset 0 0 0 3px var(--primary); }
a :global(svg) { width: 0.85rem; height: 0.85rem; }

@media (max-width: 40rem) {
  .stops { grid-template-columns: repeat(5, minmax(0, 1fr)); }
  header { gap: 0.5rem; }
  h2 { font-size: 1.15rem; }
}
