.choices { display: flex; flex-wrap: wrap; gap: 6px; }
.choices button { flex: 1; gap: 5px; min-height: 46px; padding: 0 6px; white-space: nowrap; }
.choices .primary { font-size: 1.1rem; font-weight: 700; }
/* It's the way to real play, so it has real play's color. */
.choices .play { color: var(--gold); box-shadow: inset 0 0 0 1px var(--gold); font-weight: 700; }
.choices button:disabled:not(.primary):hover { background: var(--secondary); }
.choices .door { flex: 0 0 6.6rem; }

.tools { display: flex; flex-wrap: wrap; gap: 6px; }
.tools button {
  flex: 1 1 auto;
  gap: 5px;
  min-height: 40px;
  padding: 0 6px;
  font-size: 0.92rem;
  white-space: nowrap;
}

/* An empty row would still have a gap above it. */
.advice:not(:has(p)) { position: absolute; }
.hint { color: var(--gold); font-style: italic; }

/*
 * The four tools stop fitting in a row at about 360px, so their icons go above their words. Many
 * prompts take two lines here, so all get room for two, and the buttons stay still.
 */
@container (max-width: 400px) {
  .prompt { min-height: 2.7em; }
  .tools button { flex-direction: column; gap: 1px; padding: 5px 4px; }
}

/* A rehearsal's three choices stop fitting in a row at about 300px, and the tools at 265px. */
@container (max-width: 320px) {
  .choices :global(svg) { display: none; }
  .choices .door { flex-basis: 5rem; }
  .tools { gap: 4px; }
  .tools button { padding-inline: 2px; font-size: 0.85rem; }
}
