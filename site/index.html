<!doctype html>
<html lang="en" class="dark">
<head>
  <meta charset="utf-8">
  <meta name="viewport" content="width=device-width, initial-scale=1">
  <meta name="description" content="Shade a grid crossed by mirrors, each labeled with how many cells it reflects wrongly, and find the one that tells no lies.">
  <meta name="theme-color" content="#12141f">
  <link rel="icon" href="icon.svg">
  <title>One Honest Mirror</title>
  %SCRIPTS%
  %STYLES%
</head>
<body></body>
</html>
