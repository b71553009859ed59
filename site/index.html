<!doctype html>
<html lang="en">
<head>
  <meta charset="utf-8">
  <meta name="viewport" content="width=device-width, initial-scale=1">
  <meta name="description" content="Lay egg, tomato and cabbage on a flatbread, so that its slices show a picture.">
  <link rel="icon" href="/icon.svg">
  <title>Picture in a Rolled Chapati</title>
  %SCRIPTS%
  %STYLES%
</head>
<body></body>
</html>
