<!doctype html>
<html lang="en" class="dark">
<head>
  <meta charset="utf-8">
  <meta name="viewport" content="width=device-width, initial-scale=1">
  <title>Wells Under Walking Dunes</title>
  <meta name="description" content="A puzzle in which you choose each day's wind, to march the dunes off your caravan's road and wells.">
  <link rel="icon" href="/icon.svg">
  %SCRIPTS%
  %STYLES%
</head>
<body></body>
</html>
