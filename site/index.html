<!doctype html>
<html lang="en">
<head>
  <meta charset="utf-8">
  <meta name="viewport" content="width=device-width, initial-scale=1">
  <title>The Pufferfish Adds a Letter</title>
  <meta name="description" content="Swell and shrink a pufferfish one letter at a time, and swim it out of the reef.">
  <meta name="theme-color" content="#1b1540">
  <link rel="icon" href="/icon.svg">
  %SCRIPTS%
  %STYLES%
</head>
<body></body>
</html>
