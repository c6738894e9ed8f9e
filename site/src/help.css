b { color: var(--gold); }

.reminder {
  margin: 0;
  padding-left: 1.2em;
  color: var(--faded);
  font-size: 0.93rem;
  line-height: 1.3;
}
.reminder li { margin: 0 0 2px; }

.help { width: min(44rem, 100vw - 20px); max-width: none; line-height: 1.35; }
.help p, .help ol { margin: 0 0 10px; }
.help li { margin: 0 0 5px; }
h3 { margin: 0 0 4px; font-size: 1.1rem; }
.keys { display: block; columns: 2; column-gap: 40px; margin: 0; font-size: 0.93rem; }
