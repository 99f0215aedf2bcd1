<!doctype html>
<html lang="en">
<head>
  <meta charset="utf-8">
  <meta name="viewport" content="width=device-width, initial-scale=1">
  <title>The Slowest Van</title>
  <meta name="description" content="Lead a growing line of traffic over a mountain pass, in a camper van that will not be hurried.">
  <link rel="icon" href="/van.svg">
  %SCRIPTS%
  %STYLES%
</head>
<body></body>
</html>
