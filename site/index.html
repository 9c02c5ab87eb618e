<!doctype html>
<html lang="en">
<head>
  <meta charset="utf-8">
  <meta name="viewport" content="width=device-width, initial-scale=1">
  <title>How Boxes Share a Row</title>
  <meta name="description" content="Squeeze a row of boxes, and watch flexbox hand out spare or missing space, round by round.">
  %SCRIPTS%
  %STYLES%
</head>
<body></body>
</html>
