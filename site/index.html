<!doctype html>
<html lang="en">
<head>
  <meta charset="utf-8">
  <meta name="viewport" content="width=device-width, initial-scale=1">
  <meta name="description" content="Tug a big round kite through its sagging line, and trim it from a steady climber into a dancer.">
  <link rel="icon" href="/kite.svg">
  <title>Tugging a Round Kite</title>
  %SCRIPTS%
  %STYLES%
</head>
<body></body>
</html>
