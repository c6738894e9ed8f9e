<!doctype html>
<html lang="en">
<head>
  <meta charset="utf-8">
  <meta name="viewport" content="width=device-width, initial-scale=1">
  <meta name="description" content="A drawing-room puzzle. Six suspects change chairs by habit whenever the lights go out. Put them back where they sat, and find the thief.">
  <meta name="theme-color" content="#101b1a">
  <title>Musical Chairs for Suspects</title>
  <link rel="icon" href="icon.svg">
  %SCRIPTS%
  %STYLES%
</head>
<body></body>
</html>
