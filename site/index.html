<!doctype html>
<html lang="en">
<head>
  <meta charset="utf-8">
  <meta name="viewport" content="width=device-width, initial-scale=1">
  <title>The Soda Fountain Typewriter</title>
  <meta name="description" content="Fill a row of drink orders on a typewriter whose every keystroke pours one syrup and moves all the glasses along.">
  <link rel="icon" href="/favicon.svg">
  %SCRIPTS%
  %STYLES%
</head>
<body></body>
</html>
