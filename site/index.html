<!doctype html>
<html lang="en">
<head>
  <meta charset="utf-8">
  <meta name="viewport" content="width=device-width, initial-scale=1">
  <title>Through Nine Ministries</title>
  <meta name="description" content="A deduction puzzle. Rebuild a lost book of forwarding rules from a few smudged tracking slips.">
  <link rel="icon" href="/seal.svg">
  %SCRIPTS%
  %STYLES%
</head>
<body></body>
</html>
