.timeline {
  display: flex;
  flex-wrap: wrap;
  align-items: start;
  justify-content: center;
  gap: 1.1rem;
  padding: 1rem 1.25rem .5rem .75rem;
  background: #0f1326;
}

.controls { display: flex; align-items: center; gap: .2rem }
.play, .play:hover { width: 5.8rem; border: 0; border-radius: 2rem; color: var(--night); background: var(--metal); font-weight: 600 }
.play:hover { filter: brightness(1.1) }

.track { flex: 1 1 18rem; min-width: 0 }
.bands { position: relative; display: grid; gap: 3px; margin-top: .25rem }
.band { position: relative; height: 1.5rem; margin: 0; padding: 0; list-style: none }

.band li {
  position: absolute;
  container-type: inline-size;
  height: 100%;
  margin: 0;
  border-right: 2px solid #0f1326;
  border-radius: 4px;
  background: color-mix(in srgb, var(--metal) 26%, var(--night));
  font-size: .72rem;
  line-height: 1.5rem;
  text-align: center;
  transition: background-color .3s, color .3s;
}

.band li span { display: block; overflow: hidden; text-overflow: ellipsis; white-space: nowrap }
.band .current { color: var(--night); background: var(--metal) }
.band .vacant { color: var(--ivory); background: repeating-linear-gradient(135deg, var(--night-line) 0 2px, var(--night) 2px 7px); font-style: italic }

/* The mark stands out from the reign's first year, so even the shortest reign has room for it. */
.band .seized { border-left: 2px solid var(--force); border-start-start-radius: 0 }
.band i { position: absolute; z-index: 1; inset: -.75rem auto auto -.6rem; display: grid; padding: 2px; border-radius: 50%; color: var(--night); background: var(--force); pointer-events: none }
.band.silver i { inset-block: auto -.55rem }
.band i :global(svg) { width: .8rem; height: .8rem }

/* A short reign has no room for its name. */
@container (width < 1.6rem) {
  .band li span { opacity: 0 }
}

.fork { position: absolute; inset-block: -.5rem 0; width: 2px; margin-left: -2px; background: var(--parting) }
.fork::before { content: ""; position: absolute; top: -7px; left: -4px; width: 10px; height: 10px; rotate: 45deg; background: inherit }

/* The slider lies over the bands, and only its thumb is seen, as a needle. */
input { position: absolute; inset: -.35rem -3px; width: calc(100% + 6px); height: calc(100% + .7rem); margin: 0; padding: 0; appearance: none; background: none; cursor: ew-resize }
input::-webkit-slider-container, input::-webkit-slider-runnable-track { height: 100%; background: none }
input::-webkit-slider-thumb { appearance: none; width: 6px; height: 100%; margin: 0; border: 1px solid var(--night); border-radius: 3px; background: white; box-shadow: none }
input::-moz-range-track { background: none }
input::-moz-range-thumb { width: 4px; height: 100%; border: 1px solid var(--night); border-radius: 3px; background: white; box-shadow: none }
input:focus-visible { outline: 2px solid var(--dim); outline-offset: 1px }

.caption { display: flex; justify-content: space-between; gap: 1rem; margin-top: .4rem; color: var(--dim); font-size: .78rem }
.news { color: var(--ivory); text-align: center }
