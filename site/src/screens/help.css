.help { width: 36rem }
.help h2, .help h3, .help p { margin: 0 }
