<!doctype html>
<html lang="en">
<head>
  <meta charset="utf-8">
  <meta name="viewport" content="width=device-width, initial-scale=1">
  <title>Small Print: what would your travel insurance really pay?</title>
  <meta name="description" content="Run the mishaps you fear through made-up travel policies, and see what each would pay.">
  %SCRIPTS%
  %STYLES%
</head>
<body></body>
</html>
