.footprint {
  fill: color-mix(in srgb, var(--reach) 36%, #fff6dc);
  fill-opacity: 0.7;
  stroke: var(--reach);
  stroke-width: 6;
  stroke-linejoin: round;
}

.timber { fill: none; stroke: #dcab66; stroke-width: 7; stroke-linecap: round; stroke-linejoin: round; }
.timber.edge { stroke: #7a5126; stroke-width: 12; }
.timber.shadow { stroke: #2b3d1430; stroke-width: 12; }
