.ladder { container-type: inline-size; display: grid; gap: .25rem; font-size: .8rem }
.ladder ol { display: flex; flex-wrap: wrap; gap: .35rem; margin: 0; padding: 0; list-style: none }
@container (max-width: 34rem) {
  .ladder ol:has(li:nth-child(6)) { display: grid; grid-template-columns: repeat(3, 1fr) }
}
.ladder li {
  flex: 1;
  margin: 0;
  padding-top: .3rem;
  border-top: 5px solid var(--border);
  color: var(--muted-foreground);
  white-space: nowrap;
}
.ladder li[aria-current="step"] { border-color: var(--primary); color: var(--primary-text); font-weight: 700 }
.ladder li.done { border-color: var(--right); color: var(--right) }
