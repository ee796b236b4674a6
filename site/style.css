@import "stet/look";

@palette { color: #1f3fa8 }

/* The colors are those of a Delft tile: cobalt, and the off-white of tin glaze. */
:root {
  --cobalt: #0d1d58;
  --background: light-dark(#f9f7f1, #0b0f1e);
  --card: light-dark(#fff, #131a33);
  --right: light-dark(#12703f, #7fe3a9);
  --wrong: light-dark(#a8440a, #ffab5e);
  --font-size: 1rem;
  --font-heading: "Iowan Old Style", "Palatino Linotype", Palatino, Georgia, "Liberation Serif", serif;
}

/* An axis has the same color wherever it appears. */
.axis-x { --axis: light-dark(#b7235c, #ff9cc0) }
.axis-y { --axis: light-dark(#0a6f72, #6fe3dc) }
.axis-z { --axis: light-dark(#5a3fc4, #c7b8ff) }

.page { max-width: 78rem; margin-inline: auto; padding: 1rem clamp(.75rem, 3vw, 2rem) 2rem }

.page > .alert { margin-bottom: 1rem }

.masthead { display: flex; flex-wrap: wrap; align-items: center; gap: .25rem 1.25rem; margin-bottom: 1rem }
.masthead h1 { margin: 0 auto 0 0; color: var(--primary-text); font-size: clamp(1.3rem, 3vw, 1.8rem); font-style: italic }

@media (max-width: 42rem) {
  .masthead { gap: 0 .5rem }
  .masthead [role="tablist"] { order: 1; width: 100% }
}

/* On a phone the sphere comes between the question and its answer. With room, or on a phone
   that's held sideways, it's beside both. */
.bench {
  display: grid;
  grid-template: "prompt" "stage" "details" "starts" "board" / minmax(0, 36rem);
  justify-content: center;
  align-items: start;
  gap: 1rem clamp(1rem, 10vw - 3.1rem, 2.5rem);
}
@media (min-width: 56rem), (min-width: 41rem) and (max-height: 30rem) {
  .bench {
    grid-template:
      "stage prompt" auto
      "stage details" 1fr
      "stage starts" auto
      "stage board" auto
      / min(50%, max(24rem, 100dvh - 10rem)) minmax(0, 38rem);
  }
}

.prompt { grid-area: prompt; container-type: inline-size; display: grid; gap: .6rem }
.prompt h2 { margin: 0; font: 700 clamp(1.5rem, 2.4vw, 2rem)/1.15 var(--font-heading); outline: none }
.details { grid-area: details; display: grid; grid-template-columns: minmax(0, 1fr); gap: 1rem }
.details .row button { min-height: 2.75rem }
.prompt p, .details p { margin: 0 }

/* The switch comes after the answer's controls, so it takes no room from the question. */
.starts { grid-area: starts; justify-self: start; display: flex; align-items: center; min-height: 2.75rem; margin-block: -.5rem }

/* A question's pulses are as large as will fit on one line. */
.prompt .circuit { font-size: clamp(.85rem, 4.2cqw, 1.4rem) }
.prompt .circuit:has(li:nth-child(6)) { font-size: clamp(.8rem, 3.4cqw, 1.2rem) }
.prompt .circuit:has(li:nth-child(7)) { font-size: clamp(.8rem, 2.85cqw, 1rem) }

.eyebrow {
  color: var(--muted-foreground);
  font: 600 .75rem var(--font-sans);
  letter-spacing: .08em;
  text-transform: uppercase;
}
