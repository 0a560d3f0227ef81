.chronicles { display: grid; grid-template-columns: repeat(auto-fit, minmax(min(100%, 22rem), 1fr)); gap: 1.25rem }
.chronicle { padding: .9rem 1.1rem; border: 1px solid var(--border); border-radius: 10px; background: var(--card) }

header, h2 { display: flex; align-items: center; justify-content: space-between; gap: .5rem }
h2 { margin: 0; font-size: 1.2rem }

ol { margin: .6rem 0 0; padding: 0; list-style: none }
li { display: grid; grid-template-columns: 5.5rem minmax(0, 1fr); gap: .9rem; margin: 0 }
.span { padding-top: .5rem; color: var(--muted-foreground); font-size: .9rem; text-align: end }
li div { position: relative; padding: .4rem 0 .4rem 1rem; border-left: 2px solid var(--border); overflow-wrap: anywhere }
b { margin-right: .5rem; font: 600 1.1rem var(--font-heading) }
p { margin: 0; color: var(--muted-foreground); font-size: .88rem }

li div::before {
  content: "";
  position: absolute;
  inset: .8rem auto auto -7px;
  width: 12px;
  height: 12px;
  border: 2px solid color-mix(in srgb, var(--metal) 70%, black);
  border-radius: 50%;
  background: var(--card);
}

.current div::before { background: var(--metal); scale: 1.3 }
