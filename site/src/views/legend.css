.legend { display: grid; grid-template-columns: auto auto; gap: .35rem .5rem; margin: 0; padding: .7rem .8rem; border-radius: 10px; color: var(--ivory); background: var(--night-raised); font-size: .78rem }
li { display: flex; align-items: center; gap: .45rem; margin: 0 }
i { width: 1.1rem; height: 1.1rem; border-radius: 4px }

.royal { background: var(--ivory) }
.other { background: #4b5380 }
.future { border: 1.5px dashed #66709f }
.past { background: #12162a }
.rank { border-radius: 50%; color: var(--night); background: var(--metal); font: 700 .7rem/1.1rem var(--font-sans); text-align: center }
.force { display: grid; place-content: center; border-radius: 50%; color: var(--night); background: var(--force) }
.force :global(svg) { width: .8rem; height: .8rem }
.far { height: 0; border-top: 2px dashed #7fd9a4; border-radius: 0 }
