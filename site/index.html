<!doctype html>
<html lang="en">
<head>
  <meta charset="utf-8">
  <meta name="viewport" content="width=device-width, initial-scale=1">
  <title>Who Still Uses This</title>
  <meta name="description" content="Switch off half a basement by the end of 1999, and find out who needed it.">
  <link rel="icon" href="/umbrella.svg">
  %SCRIPTS%
  %STYLES%
</head>
<body></body>
</html>
