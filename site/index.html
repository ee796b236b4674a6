<!doctype html>
<html lang="en">
<head>
  <meta charset="utf-8">
  <meta name="viewport" content="width=device-width, initial-scale=1">
  <title>Where the Qubit Points</title>
  <meta name="description" content="Predict a qubit's turns on the Bloch sphere, and find the pulse that you turn the wrong way.">
  <link rel="icon" href="icon.svg">
  %SCRIPTS%
  %STYLES%
</head>
<body></body>
</html>
