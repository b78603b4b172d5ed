<!doctype html>
<html lang="en">
<head>
  <meta charset="utf-8">
  <meta name="viewport" content="width=device-width, initial-scale=1">
  <title>Unwinding Winter</title>
  <meta name="description" content="A one-button game in stained glass. Unravel a mannequin's woollens, and wind on spring.">
  %SCRIPTS%
  %STYLES%
</head>
<body></body>
</html>
