<!doctype html>
<html lang="en">
<head>
  <meta charset="utf-8">
  <meta name="viewport" content="width=device-width, initial-scale=1">
  <title>The Caddis Jewelers</title>
  <meta name="description" content="Scatter pebbles and beads for five caddis larvae, and make a necklace of the cases that they build.">
  <link rel="icon" href="/icon.svg">
  %SCRIPTS%
  %STYLES%
</head>
<body></body>
</html>
