<!doctype html>
<html lang="en">
<head>
  <meta charset="utf-8">
  <meta name="viewport" content="width=device-width, initial-scale=1">
  <title>The Puzzle Setter's Bench</title>
  <meta name="description" content="Design a six-by-six number puzzle, see how a person would solve it, and send it to a friend.">
  <link rel="icon" href="icon.svg">
  %SCRIPTS%
  %STYLES%
</head>
<body></body>
</html>
