<!doctype html>
<html lang="en">
<head>
  <meta charset="utf-8">
  <meta name="viewport" content="width=device-width, initial-scale=1">
  <meta name="description" content="Balance a test rotor: enter two readings, and drop weights into its holes until the vibration is canceled.">
  <title>Rotor Balance Weight Placer</title>
  %SCRIPTS%
  %STYLES%
</head>
<body></body>
</html>
