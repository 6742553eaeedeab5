<!doctype html>
<html lang="en">
<head>
  <meta charset="utf-8">
  <meta name="viewport" content="width=device-width, initial-scale=1">
  <title>Ride the Gap</title>
  <meta name="description" content="Thread a scooter through gridlock, where the gaps travel backward, and reach three doorways before the food goes cold.">
  <link rel="icon" href="/icon.svg">
  %SCRIPTS%
  %STYLES%
</head>
<body></body>
</html>
