<!doctype html>
<html lang="en">
<head>
  <meta charset="utf-8">
  <meta name="viewport" content="width=device-width, initial-scale=1">
  <title>Back Along the Footprints</title>
  <meta name="description" content="A duel played backward across a snowfield. Undo the night, and be first to bring three animals home.">
  <link rel="icon" href="/paw.svg">
  %SCRIPTS%
  %STYLES%
</head>
<body></body>
</html>
