.line { display: flex; align-items: center; padding-left: 1.25rem; border-top: 1px solid #ffffff12; background: #13182d }

h3 { display: grid; flex: none; width: 11.1rem; margin: 0; color: var(--metal); font-size: 1rem; line-height: 1.25 }
h3 small { color: var(--dim); font: .66rem var(--font-sans); letter-spacing: .12em; text-transform: uppercase }

ol, .nobody { flex: 1 1 auto; height: 3.9rem; margin: 0; padding: 0 }
ol { position: relative; overflow: auto hidden; list-style: none; scrollbar-width: thin }

/* The line fades out at its end, to show that it scrolls. */
ol { mask-image: linear-gradient(to left, #0003, black 2rem) }
.nobody { align-content: center; color: var(--dim); font-style: italic }

li { position: absolute; top: .6rem; width: 8.4rem; margin: 0; padding-inline: .45rem .15rem; transition: translate .7s ease-in-out; animation: arrive .7s }

.heir {
  position: relative;
  display: flex;
  align-items: center;
  justify-content: start;
  gap: .35rem;
  width: 100%;
  height: 2.7rem;
  padding: 0 .3rem 0 .5rem;
  border: 1px solid var(--night-line);
  border-radius: 8px;
  color: var(--ivory);
  background: var(--night-raised);
  text-align: start;
}

li:first-child .heir { border-color: var(--metal) }

.place {
  position: absolute;
  inset: -.4rem auto auto -.4rem;
  min-width: 1.1rem;
  border-radius: 1rem;
  color: var(--night);
  background: var(--metal);
  font: 700 .7rem/1.1rem var(--font-sans);
  text-align: center;
}

.who { display: grid; line-height: 1.2 }
.who > * { overflow: hidden; text-overflow: ellipsis; white-space: nowrap }
.who b { font-family: var(--font-heading); font-size: .98rem }
.who small { color: var(--dim); font-size: .7rem }

@keyframes arrive { from { opacity: 0; transform: translateY(60%) } }

@media (width < 40rem) {
  .line { display: block; padding: .4rem 0 0 .5rem }
  h3 { display: flex; align-items: baseline; gap: .6rem; width: auto; padding-left: .25rem }
}
