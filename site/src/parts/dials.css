.steps h3 { margin: 0 0 .25rem }
.steps ol { display: flex; flex-wrap: wrap; gap: .5rem; margin: 0; padding: 0; list-style: none }
.steps li { margin: 0 }

.dial {
  flex: none;
  width: 6.45rem;
  margin: 0;
  padding: .2rem .2rem .35rem;
  border-radius: 10px;
  background: color-mix(in srgb, var(--axis) 7%, transparent);
  font-size: .85rem;
  line-height: 1.3;
  text-align: center;
}
.dial svg { display: block; width: 100%; fill: var(--axis) }
figcaption { display: grid; margin: 0; color: var(--foreground) }
figcaption b { color: var(--axis) }

.face { fill: none; stroke: var(--axis); stroke-width: 7; opacity: .5 }
.fan { opacity: .15 }
.turn { fill: none; stroke: var(--axis); stroke-width: 18; stroke-linecap: round }
text { fill: var(--muted-foreground); font-size: 72px; text-anchor: middle; dominant-baseline: central }
text.reached { fill: var(--foreground); font-weight: 700 }
