<!doctype html>
<html lang="en">
<head>
  <meta charset="utf-8">
  <meta name="viewport" content="width=device-width, initial-scale=1">
  <title>The Larvae You Missed</title>
  <meta name="description" content="Hunt disguised insects on bark while the ones you overlook breed.">
  <meta name="theme-color" content="#111a10">
  %SCRIPTS%
  %STYLES%
</head>
<body></body>
</html>
