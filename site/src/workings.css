.anchor { opacity: 0.26; }
.toward { fill: #3fdc8a; }
.away { fill: #ff4436; }

.gap rect { fill: #17100c; stroke: #b4bdae; stroke-width: 1.5; }
.gap text {
  fill: #f6ecd4;
  font: 700 21px var(--font-figures);
  text-anchor: middle;
  dominant-baseline: central;
}
.tied rect { stroke: var(--gold); stroke-width: 4; }
.chosen rect { fill: var(--gold); stroke: #17100c; }
.chosen text { fill: #17100c; }

.clockwise { fill: #ffd257; filter: drop-shadow(0 0 2px #000); }
.shaft { fill: none; stroke: #ffd257; stroke-width: 6; }
