<!doctype html>
<html lang="en">
<head>
  <meta charset="utf-8">
  <meta name="viewport" content="width=device-width, initial-scale=1">
  <meta name="description" content="A puzzle: write rule cards that grow one cell into a lizard, and see if it heals.">
  <link rel="icon" href="/icon.svg">
  <title>The Lizard That Regrows</title>
  %SCRIPTS%
  %STYLES%
</head>
<body></body>
</html>
