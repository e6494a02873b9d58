<!doctype html>
<html lang="en">
<head>
  <meta charset="utf-8">
  <meta name="viewport" content="width=device-width, initial-scale=1">
  <title>Beads on the Balcony</title>
  <meta name="description" content="Twirl a necklace on a carnival float, and let go in time to ring the ironwork.">
  <meta name="theme-color" content="#150a2b">
  <link rel="icon" href="/icon.svg">
  %SCRIPTS%
  %STYLES%
</head>
<body></body>
</html>
