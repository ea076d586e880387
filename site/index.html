<!doctype html>
<html lang="en">
<head>
  <meta charset="utf-8">
  <meta name="viewport" content="width=device-width, initial-scale=1">
  <title>Shy Treetops</title>
  <meta name="description" content="A puzzle about tree crowns that keep their distance, in calm and in wind.">
  <meta name="theme-color" content="#0e1f19">
  <link rel="icon" href="/leaf.svg">
  %SCRIPTS%
  %STYLES%
</head>
<body></body>
</html>
