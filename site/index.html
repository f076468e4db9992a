<!doctype html>
<html lang="en">
<head>
  <meta charset="utf-8">
  <meta name="viewport" content="width=device-width, initial-scale=1">
  <meta name="description" content="Hop an oxpecker over a walking, shrugging, wallowing buffalo, and pick off its ticks by sunset.">
  <title>The Buffalo Is the Level</title>
  %SCRIPTS%
  %STYLES%
</head>
<body></body>
</html>
