<!doctype html>
<html lang="en">
<head>
  <meta charset="utf-8">
  <meta name="viewport" content="width=device-width, initial-scale=1">
  <title>What Should We Test</title>
  <meta name="description" content="An interview about a feature that ends in a short checklist of test cases, ordered by risk.">
  %SCRIPTS%
  %STYLES%
</head>
<body></body>
</html>
