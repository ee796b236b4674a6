.logbook { font-size: .9rem }
.rounds p { margin: 0 }
.right { color: var(--right) }
.wrong { color: var(--wrong) }
