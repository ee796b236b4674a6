/* It shrinks to fit a short window, with a margin for the tags. Much smaller, and the labels would crowd the dots. */
.sphere {
  position: relative;
  container-type: inline-size;
  max-width: max(300px, 100svh - 24px);
  margin-inline: auto;
  scroll-margin-block: 12px;
  user-select: none;
}

.picture:focus-visible { border-radius: 50%; outline: 3px solid #fff; outline-offset: -3px }

/* A finger that moves up or down still scrolls the page. */
.globe { display: block; width: 100%; cursor: grab; touch-action: pan-y pinch-zoom }
.globe:active { cursor: grabbing }
.arrows { position: absolute; inset: 0; z-index: 1; width: 100%; pointer-events: none }

.pole {
  position: absolute;
  z-index: 2;
  display: grid;
  place-content: center;
  gap: 0;
  width: max(44px, 10cqw);
  height: max(44px, 10cqw);
  padding: 0;
  translate: -50% -50%;
  border: 2px solid var(--axis);
  border-radius: 50%;
  background: var(--cobalt);
  color: var(--axis);
  font-size: max(14px, 3.1cqw);
  line-height: 1.05;
  text-align: center;
  opacity: 1;
  transition: background-color .15s, box-shadow .15s;
}
.pole span { font-size: .75em }
.pole.behind { z-index: 0; border-style: dashed }
.pole:enabled { box-shadow: 0 0 0 5px color-mix(in srgb, var(--axis) 22%, transparent) }
.pole:disabled { border-color: #ffffff24; pointer-events: none }
.pole:focus-visible { outline: 3px solid #fff; outline-offset: 3px }
@media (hover: hover) {
  .pole:enabled:hover { background: var(--axis); color: var(--cobalt) }
}

.reset { position: absolute; top: 10%; right: 2%; border: 1px solid #5877d6; color: inherit }

.tags {
  position: absolute;
  z-index: 3;
  display: grid;
  justify-items: center;
  gap: 2px;
  translate: -50% max(21px, 4.9cqw);
  pointer-events: none;
}
.tags.above { translate: -50% calc(-100% - max(21px, 4.9cqw)) }

/* At the top and the bottom there's room for only one line. */
.tags.plus_z, .tags.minus_z { grid-auto-flow: column }

.tag {
  padding: .05em .55em;
  border-radius: 1em;
  background: #dfe8ff;
  color: var(--cobalt);
  font-size: max(11px, 2.2cqw);
  font-weight: 700;
  white-space: nowrap;
}
.tag.goal { background: #ffe27a }
.tag.guess { background: var(--wrong) }
.tag.finish { background: var(--right) }
