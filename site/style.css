@import "stet/look";

@palette { color: #e0b955; gray: warm }

:root {
  color-scheme: dark;
  --gold: #e0b955;
  --faded: #b4bdae;
  --green: #7fd69b;
  --font-sans: "Iowan Old Style", "Palatino Linotype", Palatino, "Liberation Serif", Georgia, serif;
  --font-heading: var(--font-sans);
  --font-figures: system-ui, sans-serif;
  --font-size: 17px;
}

/* The game is set at night, so the page is dark whatever the device prefers. */
html, body { background: #101b1a; }

.dark {
  --background: #101b1a;
  --foreground: #f6ecd4;
  --card: #182826;
  --popover: #182826;
  --secondary: #2a3e39;
  --muted: #2a3e39;
  --accent: #35504a;
  --border: #33473f;
  --trim: #6d5a2c;
}

/* A rehearsal trades the green and gold for a blueprint's colors. */
.dark.rehearsing {
  --primary: #8ecbff;
  --primary-foreground: #0b1c33;
  --card: #14294a;
  --secondary: #24426e;
  --muted: #24426e;
  --accent: #2f548a;
  --border: #2f548a;
  --trim: #8ecbff;
}
.rehearsing .primary:enabled:hover { background: #b3dcff; }
/* The look would turn it gold under the pointer, even though it can't be pressed. */
.rehearsing .primary:disabled:hover { background: var(--primary); }
.rehearsing .desk { border-style: dashed; }

/* The box that holds the next thing to do, whether that's a move, a replay or the verdict. */
.desk {
  display: grid;
  gap: 10px;
  padding: 12px 16px 16px;
  border: 1px solid var(--trim);
  border-radius: 12px;
  background: var(--card);
}
.desk p { margin: 0; line-height: 1.35; }

/*
 * This is the query for a phone, upright or sideways. CSS can't name a query, so app.css,
 * dossier.css and replay.css repeat it. The table only fits beside the desk if all four shrink
 * their parts together, so they must agree, and phones.tests checks that they do.
 */
@media (max-width: 480px), (orientation: landscape) and (max-height: 520px) {
  .desk { gap: 6px; padding: 8px 12px 10px; }
}

.buttons { display: flex; flex-wrap: wrap; gap: 8px; }
.buttons button { min-height: 44px; font-size: 1rem; }
.buttons .primary { flex: 1; font-weight: 700; }

.caption {
  display: flex;
  justify-content: space-between;
  color: var(--faded);
  font: 11px var(--font-figures);
  letter-spacing: 0.06em;
  text-transform: uppercase;
}

/* A tooltip may lie over another button, and mustn't take its click. */
.tooltip { pointer-events: none; }

dialog > header {
  display: flex;
  align-items: center;
  justify-content: space-between;
  margin-bottom: 10px;
}
dialog > header h2 { margin: 0; color: var(--gold); font-size: 1.5rem; font-weight: 700; }
