.stars { display: flex; color: var(--muted-foreground); }
.won :global(svg) { fill: var(--pear); stroke: var(--gold); }

.total { margin: 0; }
