.apprentice { display: grid; grid-template-rows: auto 1fr auto; gap: .75rem; align-items: start }
.apprentice > * { margin: 0 }
h2 { overflow-wrap: anywhere }
.apprentice li > div { flex: 0 1 auto }
