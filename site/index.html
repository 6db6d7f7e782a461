<!doctype html>
<html lang="en">
<head>
  <meta charset="utf-8">
  <meta name="viewport" content="width=device-width, initial-scale=1">
  <title>Ducks Around the Mountain</title>
  <meta name="description" content="Settle ducks in a ring of ponds, until the two ends meet as strangers.">
  <link rel="icon" href="/duck.svg">
  %SCRIPTS%
  %STYLES%
</head>
<body></body>
</html>
