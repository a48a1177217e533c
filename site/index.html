<!doctype html>
<html lang="en" class="dark">
<head>
  <meta charset="utf-8">
  <meta name="viewport" content="width=device-width, initial-scale=1">
  <title>The Alphabet Coaster</title>
  <meta name="description" content="Type a phrase, and it becomes a roller coaster. Will the car make it home?">
  <meta name="theme-color" content="#17123a">
  <link rel="icon" href="/icon.svg">
  %SCRIPTS%
  %STYLES%
</head>
<body></body>
</html>
