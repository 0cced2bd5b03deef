<!doctype html>
<html lang="en">
<head>
  <meta charset="utf-8">
  <meta name="viewport" content="width=device-width, initial-scale=1">
  <title>The Shape That Isn’t There</title>
  <meta name="description" content="A puzzle of illusory contours. Stretch the one outline that explains every bite missing from a scatter of black discs.">
  <link rel="icon" href="/icon.svg">
  %SCRIPTS%
  %STYLES%
</head>
<body></body>
</html>
