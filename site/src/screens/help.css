.help { width: 36rem }
.help h2, .help h3, .help p { margin: 0 }
.dials { display: flex; gap: .5rem }
.dials :global(figure.dial) { flex: 0 1 8rem; min-width: 0 }
