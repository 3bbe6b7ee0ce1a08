<!doctype html>
<html lang="en">
<head>
  <meta charset="utf-8">
  <meta name="viewport" content="width=device-width, initial-scale=1">
  <title>The Counting-Out Secret</title>
  <meta name="description" content="Arrange children in a ring, see who gets caught, and work out the rhyme that nobody will say aloud.">
  <link rel="icon" href="/hat.svg" type="image/svg+xml">
  %SCRIPTS%
  %STYLES%
</head>
<body></body>
</html>
