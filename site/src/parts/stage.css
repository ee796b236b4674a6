.tile {
  grid-area: stage;
  position: relative;
  padding: .75rem .5rem;
  border-radius: 14px;
  background: radial-gradient(circle at 50% 45%, #16307f, var(--cobalt) 72%);
  box-shadow: 0 18px 40px -22px #0d1d58, inset 0 0 0 1px #ffffff20;
  color: #dfe8ff;
}

.ornament {
  position: absolute;
  width: 11%;
  fill: none;
  stroke: #5877d6;
  stroke-width: 1.8;
  stroke-linecap: round;
}
.corner-0 { top: 4px; left: 4px }
.corner-1 { top: 4px; right: 4px; rotate: 90deg }
.corner-2 { bottom: 4px; right: 4px; rotate: 180deg }
.corner-3 { bottom: 4px; left: 4px; rotate: 270deg }

.player {
  display: flex;
  align-items: center;
  justify-content: center;
  gap: .6rem;
  height: 2.75rem;
  margin-inline: 11%;
  font-size: .875rem;
}
.player input { flex: 1; min-width: 0; accent-color: #dfe8ff }
.player button { color: inherit }
.player p { margin: 0; color: #a9bbee }
