.board {
  display: block;
  width: 100%;
  border-radius: 18px;
  box-shadow: 0 10px 30px -12px #2b3d1490;
  user-select: none;
  -webkit-user-select: none;
}

.spot-shadow { fill: #2b3d1440; }
.stone { fill: #f1ebdc; stroke: #8d8470; stroke-width: 3; }
.spot text { fill: #4a4334; font: 700 28px var(--font-heading); text-anchor: middle; }
