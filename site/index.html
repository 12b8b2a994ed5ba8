<!doctype html>
<html lang="en">
<head>
  <meta charset="utf-8">
  <meta name="viewport" content="width=device-width, initial-scale=1">
  <title>Game Controls Against Mine</title>
  <meta name="description" content="Pair a game's actions with the inputs you have.">
  %SCRIPTS%
  %STYLES%
</head>
<body></body>
</html>
