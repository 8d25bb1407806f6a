<!doctype html>
<html lang="en">
<head>
  <meta charset="utf-8">
  <meta name="viewport" content="width=device-width, initial-scale=1">
  <title>Forty Omelets by Noon</title>
  <meta name="description" content="Give three literal-minded cooks their routines, and see whether they feed a busload.">
  <link rel="icon" href="/egg.svg">
  %SCRIPTS%
  %STYLES%
</head>
<body></body>
</html>
