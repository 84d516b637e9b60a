<!doctype html>
<html lang="en">
<head>
  <meta charset="utf-8">
  <meta name="viewport" content="width=device-width, initial-scale=1">
  <meta name="description" content="Draw two hoops apart, and watch the soap film between them narrow, shiver and snap.">
  <meta name="theme-color" content="#07080d">
  <title>Film Between Two Hoops</title>
  %SCRIPTS%
  %STYLES%
</head>
<body></body>
</html>
