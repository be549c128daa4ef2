<!doctype html>
<html lang="en">
<head>
  <meta charset="utf-8">
  <meta name="viewport" content="width=device-width, initial-scale=1">
  <title>When to Revive a Play</title>
  <meta name="description" content="A puppet theater dashboard that follows school classes as they grow up, and shows when each play has a fresh audience.">
  <link rel="icon" href="icon.svg">
  %SCRIPTS%
  %STYLES%
</head>
<body></body>
</html>
