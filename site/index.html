<!doctype html>
<html lang="en">
<head>
  <meta charset="utf-8">
  <meta name="viewport" content="width=device-width, initial-scale=1">
  <title>Thumbs Up Through Glass</title>
  <meta name="description" content="Mime with a fellow astronaut through an airlock window, and find the moment when your two versions of the conversation quietly parted ways.">
  <link rel="icon" href="/icon.svg">
  %SCRIPTS%
  %STYLES%
</head>
<body></body>
</html>
