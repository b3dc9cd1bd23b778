<!doctype html>
<html lang="en">
<head>
  <meta charset="utf-8">
  <meta name="viewport" content="width=device-width, initial-scale=1">
  <title>Dice for Bell Buoys</title>
  <meta name="description" content="A dice game of rhythms. Make the harbor's bells coincide as the boats pass, and hear your evening played back as chimes.">
  <meta name="theme-color" content="#0a1226">
  <link rel="icon" href="icon.svg" type="image/svg+xml">
  %SCRIPTS%
  %STYLES%
</head>
<body></body>
</html>
