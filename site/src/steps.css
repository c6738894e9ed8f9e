ol { display: grid; gap: 3px; margin: 0; padding: 0; list-style: none; }
ol:has(li) { margin-top: 8px; }

li {
  display: flex;
  flex-wrap: wrap;
  justify-content: space-between;
  gap: 0 8px;
  margin: 0;
  padding: 4px 8px 2px;
  border-left: 4px solid var(--primary);
  border-radius: 6px;
  background: var(--card);
  font-size: 0.95rem;
  line-height: 1.3;
}
.outcome { color: var(--primary); white-space: nowrap; }

.blocked { border-color: #ff9d8f; }
.blocked .outcome { color: #ff9d8f; }
.unreached { border-color: var(--border); }
.unreached .step, .unreached .outcome { color: var(--faded); }
.changing { box-shadow: 0 0 0 1px var(--primary); }

.actions { display: flex; flex-wrap: wrap; flex-basis: 100%; margin-inline: -4px; }
.actions button { flex: 1; min-height: 26px; padding: 0 4px; font-size: 0.85rem; }

/* A step's five buttons stop fitting in a row at about 250px. */
@container (max-width: 290px) {
  .actions button { padding-inline: 2px; font-size: 0.8rem; }
}

@media (pointer: coarse) {
  .actions button { min-height: 40px; }
}
