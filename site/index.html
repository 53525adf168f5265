<!doctype html>
<html lang="en">
<head>
  <meta charset="utf-8">
  <meta name="viewport" content="width=device-width, initial-scale=1">
  <meta name="description" content="Strike steel bowls of water, and rock their tray to make the notes swoop and beat.">
  <meta name="theme-color" content="#0b1218">
  <link rel="icon" href="./icon.svg" type="image/svg+xml">
  <title>A Choir of Sloshing Bowls</title>
  %SCRIPTS%
  %STYLES%
</head>
<body></body>
</html>
