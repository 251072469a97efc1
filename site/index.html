<!doctype html>
<html lang="en">
<head>
  <meta charset="utf-8">
  <meta name="viewport" content="width=device-width, initial-scale=1">
  <title>Tramlines: match a seed drill to every farm</title>
  <meta name="description" content="See the wheel lanes that a shared seed drill would leave for each sprayer and spreader, and the rows to close on each pass.">
  %SCRIPTS%
  %STYLES%
</head>
<body></body>
</html>
