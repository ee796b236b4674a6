.lesson { display: flex; flex-wrap: wrap; align-items: center; gap: .75rem }
.advice { flex: 1 1 13rem; display: grid; gap: .6rem }
.lesson .row { gap: .5rem }
.advice b { color: var(--wrong) }
