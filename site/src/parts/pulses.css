.pulse {
  padding: .35em .55em;
  border: 1.5px solid var(--axis);
  border-radius: .4em;
  background: color-mix(in srgb, var(--axis) 8%, transparent);
  color: var(--axis);
  font-weight: 700;
  line-height: 1.25;
  text-align: center;
  white-space: nowrap;
}

.rack { display: grid; grid-template-columns: repeat(3, 1fr); gap: .4rem }
.rack .pulse { display: block; min-height: 2.75rem; touch-action: manipulation }
.rack .pulse:hover { background: color-mix(in srgb, var(--axis) 20%, transparent) }

.circuit { display: flex; flex-wrap: wrap; row-gap: .4em; margin: 0; padding: 0 }
.circuit li { display: flex; align-items: center; margin: 0 }
.circuit li + li::before {
  content: "";
  width: .8em;
  border-top: 1.5px solid var(--muted-foreground);
}

.state {
  display: grid;
  place-content: center;
  width: 2.2em;
  height: 2.2em;
  border: 1.5px solid;
  border-radius: 50%;
  font-weight: 700;
}
