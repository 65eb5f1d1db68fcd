<!doctype html>
<html lang="en">
<head>
  <meta charset="utf-8">
  <meta name="viewport" content="width=device-width, initial-scale=1">
  <title>The First Crack</title>
  <meta name="description" content="Roam the crackled glaze of a huge bowl, and trace your way back to the very first crack.">
  %SCRIPTS%
  %STYLES%
</head>
<body></body>
</html>
