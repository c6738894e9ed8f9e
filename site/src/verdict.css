.verdict { border-color: var(--gold); }
h3 { margin: 0; color: var(--gold); font-size: 1.45rem; font-weight: 700; }
.evidence { color: var(--faded); }
blockquote {
  margin: 8px 0 0;
  padding: 0 0 0 12px;
  border-left: 3px solid var(--gold);
  color: var(--foreground);
  font-style: italic;
  line-height: 1.35;
}
.score { display: flex; align-items: center; gap: 8px; font-size: 0.95rem; }
.stars { flex: none; color: #85948c; font-size: 1.15rem; line-height: 1; }
.earned { color: var(--gold); }

@media (forced-colors: active) {
  .stars { color: GrayText; }
  .earned { color: CanvasText; }
}

/* The three buttons stop fitting in a row at about 350px, so Next case gets a row to itself. */
@container (max-width: 400px) {
  .buttons button { flex: 1; }
  .buttons .primary { flex-basis: 100%; }
}
