<!doctype html>
<html lang="en">
<head>
  <meta charset="utf-8">
  <meta name="viewport" content="width=device-width, initial-scale=1">
  <title>Leading the Pigeons Home</title>
  <meta name="description" content="Fly at the head of two hundred racing pigeons, and shape your turns so that each loft gets its own birds.">
  %SCRIPTS%
  %STYLES%
</head>
<body></body>
</html>
