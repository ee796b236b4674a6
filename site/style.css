@import "stet/look";

@palette { color: #1f3fa8 }

/* The colors are those of a Delft tile: cobalt, and the off-white of tin glaze. */
:root {
  --cobalt: #0d1d58;
  --background: light-dark(#f9f7f1, #0b0f1e);
  --right: light-dark(#12703f, #7fe3a9);
  --wrong: light-dark(#a8440a, #ffab5e);
  --font-heading: "Iowan Old Style", "Palatino Linotype", Palatino, Georgia, "Liberation Serif", serif;
}

/* An axis has the same color wherever it appears. */
.axis-x { --axis: light-dark(#b7235c, #ff9cc0) }
.axis-y { --axis: light-dark(#0a6f72, #6fe3dc) }
.axis-z { --axis: light-dark(#5a3fc4, #c7b8ff) }
