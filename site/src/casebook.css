.casebook { width: min(46rem, 100vw - 20px); max-width: none; }
h3 { margin: 18px 0 0; color: var(--gold); font-size: 1.1rem; }
p { margin: 2px 0 10px; color: var(--faded); }

ol {
  display: grid;
  grid-template-columns: repeat(auto-fill, minmax(min(19rem, 100%), 1fr));
  gap: 6px;
  margin: 0;
  padding: 0;
  list-style: none;
}
ol:has(li) + a { margin-top: 10px; }
li { display: grid; margin: 0; }
li a {
  display: flex;
  align-items: center;
  gap: 10px;
  padding: 10px 12px;
  border-radius: 8px;
  background: var(--background);
  color: inherit;
  line-height: 1.2;
  text-decoration: none;
}
li a:hover { background: var(--secondary); }
li a[aria-current] { box-shadow: inset 0 0 0 1px var(--gold); }
.name { flex: 1; }
.par { color: var(--faded); font-size: 0.9rem; white-space: nowrap; }

/* The look would leave this row in our colors, on which the theme's stars can't be seen. */
@media (forced-colors: active) {
  li a[aria-current] { forced-color-adjust: auto; border: 2px solid; }
}
