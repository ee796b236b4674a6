.logbook { font-size: .9rem }
.rounds:empty { display: none }
.rounds p { margin: 0 }
.right { color: var(--right) }
.wrong { color: var(--wrong) }
.stats { grid-template-columns: repeat(3, 1fr); margin-top: .75rem }
