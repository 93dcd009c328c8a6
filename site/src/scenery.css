.grass { fill: #bdd487; }
.mown { fill: #b5ce7d; }
.grid { fill: none; stroke: #1f3a12; stroke-opacity: 0.13; stroke-width: 2; }

.tuft, .petals, .crumbs, .hedge, .clump { fill: none; stroke-linecap: round; }
.tuft { stroke: #93b55e; stroke-width: 3; }
.petals { stroke: #fffdf2; stroke-width: 5; }
.crumbs { stroke: #634127; stroke-width: 7; }

.hedge { stroke: #3d6b3a; stroke-width: 78; stroke-dasharray: 0 52 0 61 0 44; }
.hedge.shade { stroke: #2b3d1430; }
.hedge.lit { stroke: #4f8044; stroke-width: 44; stroke-dasharray: 0 37 0 58; }

.crown-shadow { stroke: #2b3d14; opacity: 0.18; }
.crown-rim { stroke: #4c8448; }
.crown { stroke: #5e9853; }
.leaves { fill: #76ad62; }

.mole {
  transform: scale(0);
  transform-box: fill-box;
  transform-origin: bottom;
  animation: peek 30s infinite;
}

@keyframes peek {
  0%, 9% { transform: scale(0); }
  1%, 8% { transform: scale(1); }
}
