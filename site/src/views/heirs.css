.line { display: flex; align-items: center; padding-left: 1.25rem; border-top: 1px solid #ffffff12; background: #13182d }

h3 { display: grid; flex: none; width: 11.1rem; margin: 0; color: var(--metal); font-size: 1rem; line-height: 1.25 }
h3 small { color: var(--dim); font: .66rem var(--font-sans); letter-spacing: .12em; text-transform: uppercase }

ol, .nobody { flex: 1 1 0; min-height: 3.9rem; margin: 0; padding: .6rem 0 }
ol { display: grid; grid-template-columns: max-content; overflow: auto hidden; list-style: none; scrollbar-width: thin }

/* The line fades out at its end, to show that it scrolls. The last heir can be scrolled clear of that. */
ol { mask-image: linear-gradient(to left, #0003, black 2rem) }
li:last-child::after { content: ""; position: absolute; inset: 0 -2rem 0 100% }
.nobody { align-content: center; color: var(--dim); font-style: italic }

/* The cards all start in one cell, so each is as large as the longest name needs, and a place in line is one width. */
li { position: relative; display: grid; grid-area: 1 / 1; min-width: 8.4rem; max-width: 15.5rem; margin: 0; padding-inline: .45rem .15rem; transition: translate .7s ease-in-out; animation: arrive .7s }

.heir {
  position: relative;
  display: flex;
  align-items: center;
  justify-content: start;
  gap: .35rem;
  width: 100%;
  height: auto;
  min-height: 2.7rem;
  padding: .15rem .3rem .15rem .5rem;
  border: 1px solid var(--night-line);
  border-radius: 8px;
  color: var(--ivory);
  background: var(--night-raised);
  text-align: start;
}

li:first-child .heir { border-color: var(--metal) }

.place {
  position: absolute;
  inset: -.4rem auto auto -.4rem;
  min-width: 1.1rem;
  border-radius: 1rem;
  color: var(--night);
  background: var(--metal);
  font: 700 .7rem/1.1rem var(--font-sans);
  text-align: center;
}

.tags { position: absolute; inset: -.62rem .4rem auto auto; display: flex; gap: .15rem }
.tags span { padding-inline: .3rem; border-radius: 1rem; color: var(--night); font: 600 .66rem/.9rem var(--font-sans) }
.named { background: var(--ivory) }
.deposed { background: var(--force) }

.who { display: grid; flex: 1; line-height: 1.2 }
.who b { font-family: var(--font-heading); font-size: .98rem; white-space: normal; overflow-wrap: anywhere }
.who small { contain: inline-size; overflow: hidden; color: var(--dim); font-size: .7rem; text-overflow: ellipsis; white-space: nowrap }

@keyframes arrive { from { opacity: 0; transform: translateY(60%) } }

@media (width < 40rem) {
  .line { display: block; padding: .4rem 0 0 .5rem }
  h3 { display: flex; align-items: baseline; gap: .6rem; width: auto; padding-left: .25rem }
}
