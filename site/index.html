<!doctype html>
<html lang="en">
<head>
  <meta charset="utf-8">
  <meta name="viewport" content="width=device-width, initial-scale=1">
  <title>The Plover’s Act</title>
  <meta name="description" content="One plover is hurt, and the rest are acting. Find it from a few moving points of light.">
  <meta name="theme-color" content="#181842">
  %SCRIPTS%
  %STYLES%
</head>
<body></body>
</html>
