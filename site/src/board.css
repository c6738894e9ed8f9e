/* Sizes are percentages of the picture, and follow the radii in art/layout.stet. */
.board {
  position: relative;
  container-type: inline-size;
  overflow: hidden;
  border-radius: 14px;
  box-shadow: 0 0 0 1px var(--trim), 0 14px 40px #0009;
}

.banner {
  position: absolute;
  bottom: 0;
  left: 0;
  margin: 0;
  padding: 1cqw 2.4cqw;
  border-top-right-radius: 14px;
  background: var(--primary);
  color: var(--primary-foreground);
  font: 700 max(11px, 2.6cqw) var(--font-figures);
  letter-spacing: 0.08em;
  text-transform: uppercase;
}

button {
  position: absolute;
  min-width: 0;
  min-height: 0;
  padding: 0;
  background: none;
  cursor: pointer;
  -webkit-tap-highlight-color: transparent;
}
button:disabled { cursor: default; opacity: 1; }
button:focus-visible { outline: 3px solid #7fd0ff; outline-offset: 0; }

/* A chair's button is laid over the top chair, and then turned about the table's center. */
.chair {
  top: 6%;
  left: 43%;
  width: 14%;
  height: 27.5%;
  border-radius: 7cqw 7cqw 50% 50% / 7cqw 7cqw 16cqw 16cqw;
  transform-origin: 50% 44cqw;
}

.offered::after {
  content: "";
  position: absolute;
  top: 27.3cqw;
  left: 2.7cqw;
  width: 8.6cqw;
  height: 8.6cqw;
  border: 2px dashed #9a6f12;
  border-radius: 50%;
  background: #e0b95533;
}

.prop {
  width: 9.2%;
  height: 9.2%;
  border-radius: 50%;
  translate: -50% -50%;
  cursor: grab;
  touch-action: none;
}

@media (hover: hover) {
  .chair:enabled:hover, .prop:enabled:hover {
    background: #ffd76a22;
    box-shadow: 0 0 0 2px #e0b955aa;
  }
  .offered:hover::after { background: #e0b955aa; }
}
