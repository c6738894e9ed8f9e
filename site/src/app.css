.page {
  --picture-size: clamp(480px, min(100dvh - 84px, 100vw - 480px), 900px);
  max-width: calc(var(--picture-size) + 510px);
  margin: 0 auto;
  padding: 0 20px 20px;
}

header { display: flex; align-items: center; gap: 2px; min-height: 64px; }
h1 { margin: 0; color: var(--gold); font-size: 1.55rem; font-weight: 700; line-height: 1.1; }
.tagline { flex: 1; margin: 4px 0 0 16px; color: var(--faded); font-style: italic; }
header button { flex: none; padding-inline: 10px; color: inherit; }
header button[aria-pressed]:not(:hover) { background: none; }
h1 i { color: var(--faded); font-weight: 400; }

main {
  display: grid;
  grid-template:
    "picture brief" auto
    "picture suspects" auto
    "picture moves" auto
    "picture notes" 1fr / var(--picture-size) minmax(0, 1fr);
  gap: 12px 28px;
}
.picture { grid-area: picture; position: sticky; top: 12px; align-self: start; }
.brief { grid-area: brief; }
.suspects { grid-area: suspects; }
.notes { grid-area: notes; }
.moves { grid-area: moves; }

/*
 * Beside the picture these are far narrower than the screen, so they go by their own width. That's
 * about 440px on a desktop, 355px on a 390px phone, 285px on a 320px one, and 235px on that one
 * held sideways. Each @container rule starts somewhat above the width at which its row would wrap,
 * to leave room for a wider font.
 */
.moves, .suspects { container-type: inline-size; }

@media (max-width: 1150px) {
  h1 { flex: 1; }
  .tagline { display: none; }
}

@media (max-width: 900px) {
  .page { max-width: 620px; padding: 0 10px 24px; }
  h1 { font-size: 1.15rem; }
  main { grid-template: "brief" "picture" "moves" "suspects" "notes" / minmax(0, 1fr); }
  .picture { position: static; }
}

/*
 * On a phone, the whole table has to share the screen with the desk, or with a replay. This must
 * match the query in style.css.
 */
@media (max-width: 480px), (orientation: landscape) and (max-height: 520px) {
  header { flex-wrap: wrap; min-height: 46px; }
  h1 { font-size: 1.05rem; }
  main { gap: 8px; }
}

/* A phone held sideways. This must match the second half of that query. */
@media (orientation: landscape) and (max-height: 520px) {
  .page {
    --picture-size: min(100dvh - 16px, 50vw);
    max-width: calc(var(--picture-size) + 560px);
    padding: 0 10px 8px;
  }
  header { margin-left: calc(var(--picture-size) + 14px); }
  main {
    grid-template:
      "picture brief" auto
      "picture moves" auto
      "picture suspects" auto
      "picture notes" 1fr / var(--picture-size) minmax(0, 1fr);
    gap: 0 14px;
  }
  .brief, .moves, .suspects { margin-bottom: 8px; }
  .picture { position: fixed; top: 8px; width: var(--picture-size); }
}
