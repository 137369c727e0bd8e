<!doctype html>
<html lang="en">
<head>
  <meta charset="utf-8">
  <meta name="viewport" content="width=device-width, initial-scale=1">
  <title>The Hexagon’s Hidden Faces</title>
  <meta name="description" content="Pinch and turn a paper hexaflexagon to gather the ladybugs on one face, then print it and fold your own.">
  <link rel="icon" href="/icon.svg">
  %SCRIPTS%
  %STYLES%
</head>
<body></body>
</html>
