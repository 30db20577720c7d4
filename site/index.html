<!doctype html>
<html lang="en">
<head>
  <meta charset="utf-8">
  <meta name="viewport" content="width=device-width, initial-scale=1">
  <title>Dig the Street Once</title>
  <meta name="description" content="A street works calendar that finds utility jobs able to share a trench.">
  %SCRIPTS%
  %STYLES%
</head>
<body></body>
</html>
