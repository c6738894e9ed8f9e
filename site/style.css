@import "stet/look";

@palette { color: #e0b955; gray: warm }

:root {
  color-scheme: dark;
  --gold: #e0b955;
  --cream: #f6ecd4;
  --faded: #b4bdae;
  --green: #7fd69b;
  --wall: #101b1a;
  --panel: #182826;
  --rule: #33473f;
  --font-sans: "Iowan Old Style", "Palatino Linotype", Palatino, "Liberation Serif", Georgia, serif;
  --font-heading: var(--font-sans);
  --font-figures: system-ui, sans-serif;
  --font-size: 17px;
}

body { background: var(--wall); color: var(--cream); }
