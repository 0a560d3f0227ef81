h2 { margin: 0; font-size: 1.4rem; overflow-wrap: anywhere }
.fields { display: grid; grid-template-columns: repeat(3, minmax(0, 1fr)); gap: .9rem .75rem }
.double { grid-column: span 2 }
.founder { align-self: end; padding-block: .45rem }
.people { display: grid; gap: .35rem }
.seizures, .seizures div { display: flex; align-items: center }
.seizures { flex-wrap: wrap; gap: .35rem .6rem }
.seizures > span { width: 100%; font-weight: 500 }
.seizures input { width: 5.5rem }
