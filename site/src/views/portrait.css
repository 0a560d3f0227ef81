.portrait {
  display: grid;
  flex: none;
  align-self: start;
  gap: .45rem;
  width: 14rem;
  margin: .5rem .75rem;
  padding: .6rem .8rem .8rem;
  border: 1px solid var(--night-line);
  border-radius: 10px;
  background: #13182d;
  overflow-wrap: anywhere;
}

header, .standing { display: flex; align-items: center; gap: .45rem }
h3, h4, p { margin: 0 }
h3 { flex: 1; font-size: 1.2rem }
h4 { margin-top: .2rem; font: italic 1rem var(--font-heading) }
.life { color: var(--dim); font-size: .8rem; line-height: 1.4 }
.standing { color: var(--metal); font-size: .85rem; line-height: 1.25 }
.buttons { display: flex; flex-wrap: wrap; gap: .3rem }
.buttons button { background: var(--night-raised) }
.buttons button:hover { background: var(--night-line) }

@media (width < 40rem) {
  .portrait { align-self: stretch; width: auto }
}
