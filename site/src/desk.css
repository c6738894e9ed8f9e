.primary { min-height: 46px; font-size: 1.1rem; font-weight: 700; }

.tools { display: flex; gap: 6px; }
.tools button {
  flex: 1 1 auto;
  gap: 5px;
  min-height: 40px;
  padding: 0 6px;
  font-size: 0.92rem;
  white-space: nowrap;
}

/* An empty row would still have a gap above it. */
.advice:not(:has(p)) { position: absolute; }
.hint { color: var(--gold); font-style: italic; }

@media (max-width: 420px) {
  .prompt { min-height: 2.7em; }
  .tools button { flex-direction: column; gap: 1px; padding: 5px 4px; }
}
