<!doctype html>
<html lang="en">
<head>
  <meta charset="utf-8">
  <meta name="viewport" content="width=device-width, initial-scale=1">
  <title>Kolam Loop Designer</title>
  <meta name="description" content="Paint a grid of dots, join its lines into one loop, and print a guide to drawing the kolam.">
  <link rel="icon" href="/icon.svg">
  %SCRIPTS%
  %STYLES%
</head>
<body></body>
</html>
