.parting { display: flex; align-items: center; gap: .75rem; padding: .35rem 1.25rem; background: #54202f }
p { flex: 1; min-width: 0; margin: 0; font-size: .8rem; line-height: 1.3 }
strong { display: block; font: 600 1rem var(--font-heading) }
button { flex: none; border: 1px solid var(--parting); background: none }
