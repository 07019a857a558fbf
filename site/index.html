<!doctype html>
<html lang="en">
<head>
  <meta charset="utf-8">
  <meta name="viewport" content="width=device-width, initial-scale=1">
  <title>A Century of Copper</title>
  <meta name="description" content="Replace copper roof panels at the right moments, and let a century of weather paint the picture.">
  <meta name="theme-color" content="#12201f">
  <link rel="icon" href="/icon.svg">
  %SCRIPTS%
  %STYLES%
</head>
<body></body>
</html>
