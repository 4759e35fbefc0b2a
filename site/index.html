<!doctype html>
<html lang="en">
<head>
  <meta charset="utf-8">
  <meta name="viewport" content="width=device-width, initial-scale=1">
  <title>Which Flame Is Mine</title>
  <meta name="description" content="Carry a candle through a hall of mirrors, and work out which of the flames is yours.">
  <meta name="theme-color" content="#07060d">
  <link rel="icon" href="/flame.svg">
  %SCRIPTS%
  %STYLES%
</head>
<body></body>
</html>
