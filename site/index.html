<!doctype html>
<html lang="en">
<head>
  <meta charset="utf-8">
  <meta name="viewport" content="width=device-width, initial-scale=1">
  <title>Who Holds Up the Throne</title>
  <meta name="description" content="A logic puzzle. Every courtier backs one neighbor: work out whose support reaches which throne.">
  <link rel="icon" href="/crown.svg">
  %SCRIPTS%
  %STYLES%
</head>
<body></body>
</html>
