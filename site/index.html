<!doctype html>
<html lang="en">
<head>
  <meta charset="utf-8">
  <meta name="viewport" content="width=device-width, initial-scale=1">
  <title>Frogs Puffing in Turn</title>
  <meta name="description" content="A logic puzzle. Each frog swelled until it touched something. How big is each, and who went first?">
  <link rel="icon" href="icon.svg">
  %SCRIPTS%
  %STYLES%
</head>
<body></body>
</html>
