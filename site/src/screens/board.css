.board {
  grid-area: board;
  container-type: inline-size;
  display: grid;
  gap: .5rem;
  padding: .9rem 1rem 1rem;
  border: 1px solid var(--border);
  border-radius: 14px;
  background: var(--card);
}
.board h3 { margin: 0 }
.others { display: flex; gap: .4rem }

.family { flex-basis: 0; min-width: 0 }
.family h4 { margin: 0 0 .2rem; font-size: .85rem; font-weight: 400 }
.family ul { display: grid; grid-auto-flow: column; grid-auto-columns: 1fr; gap: .4rem; margin: 0; padding: 0 }
@container (max-width: 28rem) {
  .family ul.many { grid-template-rows: auto auto }
  .pairs { display: contents }
}
@container (max-width: 19rem) {
  .others { display: contents }
}

.gauge {
  --tone: var(--muted-foreground);
  display: grid;
  gap: .2rem;
  margin: 0;
  padding: .35rem .5rem .25rem;
  border-radius: 8px;
  background: color-mix(in srgb, var(--tone) 9%, transparent);
  font-size: .8rem;
  line-height: 1.25;
  white-space: nowrap;
  transition: background-color .6s;
}
.gauge span { color: var(--tone); font-size: .75rem }
.gauge.possible, .gauge.suspected { --tone: var(--wrong) }
.gauge.suspected { box-shadow: inset 0 0 0 2px var(--tone) }
.gauge.ruled_out, .gauge.mended { --tone: var(--right) }

.track { height: 5px; border-radius: 3px; background: color-mix(in srgb, var(--tone) 20%, transparent) }
.level { height: 100%; border-radius: inherit; background: var(--tone); transition: width .6s }
