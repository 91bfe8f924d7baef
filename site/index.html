<!doctype html>
<html lang="en" class="dark">
<head>
  <meta charset="utf-8">
  <meta name="viewport" content="width=device-width, initial-scale=1">
  <title>Is It the Moon?</title>
  <meta name="description" content="Wind a sleep diary into a coil until its rhythm shows, and test the moon against the week.">
  %SCRIPTS%
  %STYLES%
</head>
<body></body>
</html>
