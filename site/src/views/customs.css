aside { display: grid; gap: .75rem; align-content: start }
fieldset { display: grid; gap: .5rem; margin: 0; padding: 0; border: 0 }
legend { margin-bottom: .5rem; padding: 0; font: 600 1.2rem var(--font-heading) }
p { margin: 0; color: var(--muted-foreground); font-size: .82rem; line-height: 1.4 }

.custom {
  position: relative;
  display: grid;
  gap: .3rem;
  padding: .65rem .8rem;
  border: 1px solid var(--border);
  border-radius: 10px;
  background: var(--card);
}

.custom:is(.gold, .silver) {
  border-color: color-mix(in srgb, var(--metal) 75%, black);
  background: color-mix(in srgb, var(--metal) 16%, var(--card));
}

label { display: flex; align-items: center; gap: .5rem; font: 600 1.05rem/1.3 var(--font-heading); cursor: pointer }
label span { flex: 1 }

/* A click anywhere on the card chooses its custom. */
label::after { content: ""; position: absolute; inset: 0 }

button, .in-force { justify-self: start; height: 1.75rem; min-height: 0 }
button { position: relative }
.in-force { align-content: center; color: var(--foreground); font: italic .95rem var(--font-heading) }
