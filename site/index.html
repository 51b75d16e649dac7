<!doctype html>
<html lang="en">
<head>
  <meta charset="utf-8">
  <meta name="viewport" content="width=device-width, initial-scale=1">
  <title>Knots of Fairy Lights</title>
  <meta name="description" content="Tie a string of lights in knots with three wave dials, and hang provably different ones on a holiday card.">
  %SCRIPTS%
  %STYLES%
</head>
<body></body>
</html>
