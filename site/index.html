<!doctype html>
<html lang="en">
<head>
  <meta charset="utf-8">
  <meta name="viewport" content="width=device-width, initial-scale=1">
  <title>Why Is This Filed Here</title>
  <meta name="description" content="Explains absurd inherited categories, and finds the fewest links to cut to end them.">
  %SCRIPTS%
  %STYLES%
</head>
<body></body>
</html>
