.picker { scale: 0.9; transition: translate 1s ease-in-out, scale 1s ease-in-out; }
.picker.up { scale: 1.35; }
.busy { animation: reach 260ms ease-in-out infinite alternate; }

.basket { animation: hoist 400ms 700ms backwards; }
.rope { stroke: var(--shirt); stroke-width: 9; animation: unroll 400ms 900ms backwards; }
.wicker { fill: none; stroke: #d9a65c; stroke-width: 10; stroke-dasharray: 10 3.09; }

.fruit { transition: translate 450ms cubic-bezier(0.5, -0.4, 0.5, 1), scale 450ms cubic-bezier(0.3, -2, 0.8, 1); }
.gathered { scale: 0.58; }
.in-reach { fill: #fffdf2; stroke: #2b3d1440; stroke-width: 2; animation: hoist 150ms; }
.too-high circle { fill: #33291f; }
.too-high path { fill: none; stroke: white; stroke-width: 4; stroke-linecap: round; }

.petal { fill: #ffe3ea; stroke: #f5a9bd; stroke-width: 2; animation: blow linear; }

@media (max-width: 40rem) {
  .fruit:not(.gathered) { scale: 1.2; }
}

@keyframes reach { from { rotate: -14deg; } to { rotate: 14deg; } }
@keyframes hoist { from { scale: 0; } }
@keyframes unroll { from { opacity: 0; } }
@keyframes blow { to { translate: 400px 1200px; rotate: 720deg; } }
