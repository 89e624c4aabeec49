.row { --gap: 1.5rem; justify-content: center }
.drawing { flex: 0 1 17rem }
.list { flex: 1 1 11rem }
