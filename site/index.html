<!doctype html>
<html lang="en">
<head>
  <meta charset="utf-8">
  <meta name="viewport" content="width=device-width, initial-scale=1">
  <title>Generators Out of Step</title>
  <meta name="description" content="A logic puzzle. Set a grid of phase dials from the gaps between them, until the town lights come on.">
  <link rel="icon" href="icon.svg">
  %SCRIPTS%
  %STYLES%
</head>
<body></body>
</html>
