.proclamation { display: flex; align-items: center; gap: .5rem 1.5rem; padding: .8rem 1.25rem .2rem }
p, h2 { margin: 0 }

.year { display: grid; flex: none; min-width: 7rem }
.year small { color: var(--dim); font-size: .7rem; letter-spacing: .12em; text-transform: uppercase }
.year strong { font: 600 2.3rem/1 var(--font-heading); font-variant-numeric: lining-nums tabular-nums }

.reign { flex: 1; min-width: 0; overflow-wrap: anywhere }
.reign h2 { color: var(--metal); font-size: 1.4rem }
.reign button { display: flex; align-items: center; gap: .4rem; width: auto; color: inherit; font: inherit; text-align: start; cursor: pointer }
.reign button span { text-decoration: underline 1px; text-underline-offset: .18em }
.reign button:hover span { text-decoration-thickness: 2px }
.reign button > :global(svg:last-child) { flex: none; width: .75em; height: .75em }
.reign p { color: var(--dim); font-size: .85rem }

@media (width < 40rem) {
  .proclamation { flex-wrap: wrap; align-items: start; column-gap: .75rem; padding-inline: .75rem }
  .year { display: flex; align-items: baseline; gap: .5rem; width: 100% }
  .reign h2 { font-size: 1.05rem }
  .reign p { min-height: 2lh; font-size: .75rem }
}
