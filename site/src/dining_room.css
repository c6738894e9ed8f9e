svg { display: block; width: 100%; user-select: none; }
text { text-anchor: middle; dominant-baseline: central; font-weight: 700; }

.glide { transition: transform 0.55s ease-in-out; }
.figure { transition: transform 0.3s; }
.thought { opacity: 0; transition: opacity 0.3s; }
.planning [data-person]:not(.standing) .thought { opacity: 1; }
.standing .figure { transform: scale(0.8); }

.name-tag rect { fill: #17100c; stroke: #b08d45; }
.name-tag text { fill: #f6ecd4; font-size: 18px; }
.you rect { fill: var(--gold); }
.you text { fill: #17100c; }

.chair-number circle { fill: #2b1a10; }
.chair-number text { fill: #f6ecd4; font: 700 20px var(--font-figures); }
.tick circle { fill: #24854a; stroke: #fff; stroke-width: 2; }
.tick path {
  fill: none;
  stroke: #fff;
  stroke-width: 3.5;
  stroke-linecap: round;
  stroke-linejoin: round;
}

.prop { transition: transform 0.15s; }
.held { transform: translateY(-10px) scale(1.25); }

.darkness { opacity: 0; transition: opacity 0.35s; }
.darkness rect { fill: #03040c; opacity: 0.92; }
.fallen { opacity: 1; }
.fallen :global(.pupil) { animation: glance 1.3s ease-in-out infinite; }
.pipe-glow { fill: #ff7a2a; }
@keyframes glance {
  20%, 40% { transform: translateX(-2.5px); }
  60%, 85% { transform: translateX(2.5px); }
}

.jewel-case { animation: slide-over 1s 0.6s ease-in-out backwards; }
.spotlight, .jewel-case :global(.necklace) { animation: appear 0.7s 1.4s backwards; }
@keyframes slide-over { from { transform: translate(0, 0) scale(1); } }
@keyframes appear { from { opacity: 0; } }

@media (prefers-reduced-motion: reduce) {
  .glide, .figure { transition: none; }
  .fallen :global(.pupil), .jewel-case { animation: none; }
}
