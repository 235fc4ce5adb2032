<!doctype html>
<html lang="en">
<head>
  <meta charset="utf-8">
  <meta name="viewport" content="width=device-width, initial-scale=1">
  <title>Letters to a Faster Twin</title>
  <meta name="description" content="Fly to the stars while your twin grows old at home, and keep in touch at the speed of light.">
  %SCRIPTS%
  %STYLES%
</head>
<body></body>
</html>
