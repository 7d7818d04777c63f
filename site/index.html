<!doctype html>
<html lang="en">
<head>
  <meta charset="utf-8">
  <meta name="viewport" content="width=device-width, initial-scale=1">
  <title>The Dinosaur Dancing Ground</title>
  <meta name="description" content="Keep a courtship ground where sons inherit dances and daughters inherit tastes.">
  <link rel="icon" href="/footprint.svg">
  %SCRIPTS%
  %STYLES%
</head>
<body></body>
</html>
