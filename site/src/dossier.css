p, h2, ol { margin: 0; }

.heading {
  display: flex;
  flex-wrap: wrap;
  align-items: baseline;
  justify-content: space-between;
  gap: 0 12px;
}
h2 { font-size: 1.4rem; font-weight: 700; }
.tally { color: var(--gold); white-space: nowrap; }
.brief > p { margin-top: 2px; color: var(--faded); font-style: italic; line-height: 1.35; }

.caption { margin-bottom: 4px; }

ol { display: grid; gap: 3px; padding: 0; list-style: none; }

.suspect {
  position: relative;
  display: flex;
  align-items: center;
  gap: 8px;
  margin: 0;
  padding: 2px 10px 0 6px;
  border-left: 4px solid;
  border-radius: 6px;
  background: var(--card);
}
.suspect[aria-current] { background: var(--accent); box-shadow: 0 0 0 1px var(--gold); }
.face { flex: none; align-self: end; width: 38px; height: 43px; }
.habit { flex: 1; line-height: 1.15; }
.focus { flex: none; width: 34px; height: 34px; }

.chairs {
  display: flex;
  flex: none;
  align-items: center;
  justify-content: end;
  gap: 4px;
  width: 3.4em;
  font: 600 15px var(--font-figures);
  white-space: nowrap;
}
.right { color: var(--green); }

/* At about 270px a habit would run to four lines. The badge only repeats it, so that goes. */
@container (max-width: 290px) {
  .focus { display: none; }
}

/* A phone. This must match the query in style.css. */
@media (max-width: 480px), (orientation: landscape) and (max-height: 520px) {
  h2 { font-size: 1.15rem; line-height: 1.25; }
  .tally, .brief > p { font-size: 0.9rem; line-height: 1.25; }
}
