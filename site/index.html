<!doctype html>
<html lang="en">
<head>
  <meta charset="utf-8">
  <meta name="viewport" content="width=device-width, initial-scale=1">
  <meta name="description" content="A puzzle about shouting at people on roofs. Get every television in the street clear before kick-off.">
  <meta name="theme-color" content="#0d1233">
  <link rel="icon" href="icon.svg">
  <title>Left a Bit</title>
  %SCRIPTS%
  %STYLES%
</head>
<body></body>
</html>
