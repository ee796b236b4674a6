.sphere { position: relative; container-type: inline-size; user-select: none }

/* A finger that moves up or down still scrolls the page. */
.globe { display: block; width: 100%; cursor: grab; touch-action: pan-y pinch-zoom }
.globe:active { cursor: grabbing }
path { fill: none; stroke-linecap: round; stroke-linejoin: round }

.ball { stroke: #dfe8ff; stroke-width: 2 }
.grid { stroke: #dfe8ff }
.grid .near { stroke-width: 1.5; opacity: .55 }
.grid .far { stroke-dasharray: 2 7; opacity: .3 }

.spoke { fill: var(--axis) }
.spoke path { stroke: var(--axis); stroke-width: 2 }
.spoke.behind path { stroke-width: 1.5; stroke-dasharray: 4 7; opacity: .7 }

.arrow { stroke: #fff; fill: #fff }
.shaft { stroke-width: 7 }
.head { fill: inherit; stroke-width: 3 }

.pole {
  position: absolute;
  display: grid;
  place-content: center;
  gap: 0;
  width: max(44px, 10cqw);
  height: max(44px, 10cqw);
  padding: 0;
  translate: -50% -50%;
  border: 2px solid var(--axis);
  border-radius: 50%;
  background: var(--cobalt);
  color: var(--axis);
  font-size: max(14px, 3.1cqw);
  line-height: 1.05;
  text-align: center;
  opacity: 1;
  transition: background-color .15s, box-shadow .15s;
}
.pole span { font-size: .75em }
.pole.behind { border-style: dashed }
.pole:enabled { box-shadow: 0 0 0 5px color-mix(in srgb, var(--axis) 22%, transparent) }
.pole:disabled { border-color: transparent; background: #0d1d58d0; pointer-events: none }
.pole:focus-visible { outline: 3px solid #fff; outline-offset: 3px }
@media (hover: hover) {
  .pole:enabled:hover { background: var(--axis); color: var(--cobalt) }
}

.reset { position: absolute; top: .25rem; right: .75rem; color: #dfe8ff }
