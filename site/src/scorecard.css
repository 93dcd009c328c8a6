.scorecard { padding-block: var(--scorecard-padding, 0.6rem 0.9rem); padding-inline: 0.9rem; border-radius: 14px; background: var(--panel); outline: none; }

.tally { display: flex; flex-wrap: wrap; align-items: baseline; justify-content: space-between; margin: 0; }
.tally b { font: 700 1.9rem / 1.2 var(--font-heading); }

.gauge { position: relative; height: 0.6rem; margin: 0.7rem 0.6rem 2rem 0; border-radius: 1rem; background: var(--background); }
.filled { height: 100%; border-radius: inherit; background: #6ba356; transition: width 130ms linear; }

.target {
  position: absolute;
  top: -0.5rem;
  display: grid;
  justify-items: center;
  translate: -50%;
  color: var(--muted-foreground);
  font-size: 0.8rem;
  line-height: 1.2;
}

.target :global(svg) { width: 1.5rem; height: 1.5rem; fill: var(--background); stroke-width: 1.5; }
.won :global(svg) { fill: var(--pear); stroke: var(--gold); animation: win 500ms; }

.buttons { display: flex; flex-wrap: wrap; gap: 0.5rem; }
.buttons button { flex: 1; min-height: 2.6rem; }

@media (forced-colors: active) {
  .gauge { outline: 1px solid CanvasText; }
  .filled { forced-color-adjust: none; background: Highlight; }
}

@keyframes win { 40% { scale: 1.9; rotate: 20deg; } }
