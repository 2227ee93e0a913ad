<!doctype html>
<html lang="en">
<head>
  <meta charset="utf-8">
  <meta name="viewport" content="width=device-width, initial-scale=1">
  <meta name="description" content="Shine colored beams through hidden pinholes, and work out their pattern from the fringes and stars on the wall.">
  <meta name="theme-color" content="#050914">
  <link rel="icon" href="/icon.svg">
  <title>Light Through the Ice Gate</title>
  %SCRIPTS%
  %STYLES%
</head>
<body></body>
</html>
