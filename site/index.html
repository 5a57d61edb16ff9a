<!doctype html>
<html lang="en">
<head>
  <meta charset="utf-8">
  <meta name="viewport" content="width=device-width, initial-scale=1">
  <title>Everything Goes by Sundown</title>
  <meta name="description" content="Haggle at a widower's moving sale, where prices fall with the sun and rise with his memories.">
  <link rel="icon" href="/sun.svg">
  %SCRIPTS%
  %STYLES%
</head>
<body></body>
</html>
