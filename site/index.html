<!doctype html>
<html lang="en">
<head>
  <meta charset="utf-8">
  <meta name="viewport" content="width=device-width, initial-scale=1">
  <title>Where the Crown Goes</title>
  <meta name="description" content="Send a crown through an invented dynasty, and see where each inheritance custom takes it.">
  <link rel="icon" href="/crown.svg">
  %SCRIPTS%
  %STYLES%
</head>
<body></body>
</html>
