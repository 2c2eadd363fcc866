<!doctype html>
<html lang="en">
<head>
  <meta charset="utf-8">
  <meta name="viewport" content="width=device-width, initial-scale=1">
  <title>The Next Cleaning Test</title>
  <meta name="description" content="A conservator’s guide that chooses each solvent trial from the last, to lift old varnish and leave the paint alone.">
  <link rel="icon" href="/icon.svg">
  %SCRIPTS%
  %STYLES%
</head>
<body></body>
</html>
