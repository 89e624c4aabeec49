.both-ways { display: grid; grid-template-columns: repeat(2, minmax(0, 1fr)); gap: 1rem }
h3 { text-align: center }
ul { margin: 0; padding: 0; font-size: .9rem; list-style: none }
li { display: flex; justify-content: space-between; margin: 0 }
li + li { border-top: 1px solid var(--border) }
