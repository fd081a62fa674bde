<!doctype html>
<html lang="en">
<head>
  <meta charset="utf-8">
  <meta name="viewport" content="width=device-width, initial-scale=1">
  <title>The Moss on the Sill</title>
  <meta name="description" content="Witness eighty years of one household as a patch of moss that can wake only twelve times.">
  %SCRIPTS%
  %STYLES%
</head>
<body></body>
</html>
