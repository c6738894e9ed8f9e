svg { display: block; width: 100%; user-select: none; }
text { text-anchor: middle; dominant-baseline: central; font-weight: 700; }

.glide { transition: transform 0.55s ease-in-out; }
.figure { transition: transform 0.3s; }
.standing .figure { transform: scale(0.8); }

.name-tag rect { fill: #17100c; stroke: #b08d45; }
.name-tag text { fill: #f6ecd4; font-size: 18px; }
.you rect { fill: var(--gold); }
.you text { fill: #17100c; }

.chair-number circle { fill: #2b1a10; }
.chair-number text { fill: #f6ecd4; font: 700 20px var(--font-figures); }
.tick circle { fill: #24854a; stroke: #fff; stroke-width: 2; }
.tick path { fill: none; stroke: #fff; stroke-width: 3.5; stroke-linecap: round; stroke-linejoin: round; }

@media (prefers-reduced-motion: reduce) {
  .glide, .figure { transition: none; }
}
