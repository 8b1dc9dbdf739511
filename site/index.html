<!doctype html>
<html lang="en">
<head>
  <meta charset="utf-8">
  <meta name="viewport" content="width=device-width, initial-scale=1">
  <title>The Sky Moves Up</title>
  <meta name="description" content="A stacking duel under a low sky that either player can bump higher.">
  <meta name="theme-color" content="#141a48">
  <link rel="icon" href="/icon.svg">
  %SCRIPTS%
  %STYLES%
</head>
<body></body>
</html>
