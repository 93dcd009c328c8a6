.board {
  display: block;
  border-radius: 18px;
  box-shadow: var(--board-shadow, 0 10px 30px -12px #2b3d1490);
  -webkit-tap-highlight-color: transparent;
  user-select: none;
  -webkit-user-select: none;
}

/* A swipe on the board scrolls nothing, unless app.css lets one on the grass do so, as it does in
   a small window. One that begins on a spot always drags. CSS can't tell that a press near a spot
   is meant for it, so board.stet's on.touchmove stops that kind from scrolling. */
.board { touch-action: var(--swipe-on-grass, none); }

.over-spot { cursor: pointer; }

.ladder { animation: appear 200ms; }
.ladder.selected { filter: drop-shadow(0 0 12px white) brightness(1.08); }
.ladder.lifted { opacity: 0.2; }
.preview { opacity: 0.8; }

.cord { fill: #fffdf240; stroke: #fffdf2; stroke-width: 6; stroke-linejoin: round; }
.cord.refused { fill: #33291f30; stroke: #4a3b2c; stroke-dasharray: 14 12; }

.spot { outline: none; transition: opacity 150ms; }
.spot-shadow { fill: #2b3d1440; }
.stone { fill: #f1ebdc; stroke: #8d8470; stroke-width: 3; }
.spot text { fill: #4a4334; font: 700 28px var(--font-heading); text-anchor: middle; }
.spot.taken .stone { fill: var(--shirt); stroke: #fffdf2; stroke-width: 4; }
.spot.taken text { fill: white; }
.spot.aimed .stone { scale: 1.15; }
.spot:focus-visible .stone { stroke: #14315c; stroke-width: 7; }
.spot[aria-pressed="true"] .stone { fill: #7a5126; stroke: #fffdf2; stroke-width: 5; }
.spot.taken[aria-pressed="true"] .stone { stroke: var(--shirt); stroke-width: 9; }
.spot[aria-pressed="true"] text { fill: #fffdf2; }
.spot.ruled-out:not(.taken) { opacity: 0.45; }
.harvesting .spot:not(.taken) { opacity: 0.2; }
.promise { fill: var(--reach); stroke: #fffdf2; stroke-width: 3; }

@media (max-width: 40rem) {
  .spot > * { transform: scale(1.3); }
}

/* A spot that would fade is drawn hollow instead, so that its letter can still be read. */
@media (forced-colors: active) {
  .spot.ruled-out:not(.taken), .harvesting .spot:not(.taken) {
    opacity: 1;
    .spot-shadow, .stone { fill: transparent; stroke-dasharray: 6 6; }
    text { fill: black; }
  }
}

@keyframes appear { from { opacity: 0; } }
