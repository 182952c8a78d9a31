<!doctype html>
<html lang="en">
<head>
  <meta charset="utf-8">
  <meta name="viewport" content="width=device-width, initial-scale=1">
  <title>Field Guide to the Bill</title>
  <meta name="description" content="A game for two at one keyboard. Study how seven birds pay, and leave your friend the shortfall.">
  %SCRIPTS%
  %STYLES%
</head>
<body></body>
</html>
