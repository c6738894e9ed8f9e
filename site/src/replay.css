.account { min-height: 8.3em; }
h3 { margin: 0 0 2px; color: var(--gold); font-size: 1.15rem; font-weight: 700; }

ol { margin: 0; padding: 0; list-style: none; }
li {
  display: flex;
  align-items: center;
  gap: 10px;
  margin: 0;
  padding-left: 4px;
  font-size: 0.95rem;
}
li + li { border-top: 1px solid var(--border); }
.move { flex: 1; }
.placed { color: var(--faded); white-space: nowrap; }

/* A phone. This must match the query in style.css. */
@media (max-width: 480px), (orientation: landscape) and (max-height: 520px) {
  .account { font-size: 0.92rem; }
  h3 { font-size: 1.05rem; line-height: 1.3; }
}
