.hands { stroke: #c98f63; stroke-width: 14; stroke-linecap: round; }
.sleeves { fill: none; stroke: var(--shirt); stroke-width: 17; stroke-linecap: round; }
.straw { fill: #f5dfa0; stroke: #96702c; stroke-width: 2; }
.weave { fill: none; stroke: #cfae5f; stroke-width: 4; stroke-dasharray: 2 4; }
.band { fill: var(--shirt); }

.picker-icon { flex: none; width: 2.6rem; }
