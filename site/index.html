<!doctype html>
<html lang="en">
<head>
  <meta charset="utf-8">
  <meta name="viewport" content="width=device-width, initial-scale=1">
  <title>The Panes Lost Their Numbers</title>
  <meta name="description" content="Restore a rose window by ordering nearly identical colors, and get a map of the shades you confuse.">
  %SCRIPTS%
  %STYLES%
</head>
<body></body>
</html>
