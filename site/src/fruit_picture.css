.skin { stroke-width: 3; stroke-linejoin: round; }
.skin-apple { fill: var(--apple); stroke: #8d2118; }
.skin-pear { fill: var(--pear); stroke: #8f6c0c; }
.skin-plum { fill: var(--plum); stroke: #3e1f66; }

.shine, .stalk { fill: none; stroke-width: 4; stroke-linecap: round; }
.shine { stroke: #ffffffa0; }
.stalk { stroke: #4d3319; }
.leaf { fill: #a9d46f; stroke: #3d6b3a; stroke-width: 1.5; }

.fruit-icon { flex: none; width: 1.5em; height: 1.65em; }
