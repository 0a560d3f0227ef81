@import "stet/look";

@palette { color: #8a2b3a; gray: warm }

:root {
  --font-heading: "Iowan Old Style", "Palatino Linotype", Palatino, Georgia, "Liberation Serif", serif;
  --paper: light-dark(#f7f1e5, #17141a);
  --night: #171c33;
  --night-raised: #262d4d;
  --night-line: #414a75;
  --ivory: #f6efdd;
  --parting: #ff7d8e;
  --force: #ff9f5a;
  --dim: #aab0cc;
}

body { background: var(--paper) }
h2, h3 { font-family: var(--font-heading) }

/* Everything that belongs to one crown takes its color from these. */
.gold { --metal: #f2c14e }
.silver { --metal: #9fdcf0 }

.page { max-width: 110rem; margin-inline: auto; padding: 0 1.25rem 3rem }

.masthead { display: flex; flex-wrap: wrap; align-items: center; gap: .5rem 1rem; padding-block: .75rem }
.masthead h1 { display: flex; align-items: center; gap: .6rem; margin: 0; font-size: 1.6rem }
.invitation { margin: 0; color: var(--muted-foreground); font: italic 1rem var(--font-heading) }
.toolbar { --gap: .35rem; flex-wrap: nowrap; max-width: 100% }

[role=tabpanel] { padding-top: 1rem }

.hall { display: grid; grid-template-columns: minmax(0, 1fr) 18.5rem; gap: 1.25rem }

@media (width < 76rem) {
  .invitation { order: 1; width: 100% }
}

@media (width < 56rem) {
  .page { padding-inline: .6rem }
  .hall { grid-template-columns: minmax(0, 1fr) }
}

@media (prefers-reduced-motion: reduce) {
  .stage * { transition: none !important; animation: none !important }
}
