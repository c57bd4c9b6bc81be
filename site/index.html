<!doctype html>
<html lang="en">
<head>
  <meta charset="utf-8">
  <meta name="viewport" content="width=device-width, initial-scale=1">
  <title>The Border Follows the Shore</title>
  <meta name="description" content="Word a treaty by landmarks on an island that lava keeps enlarging, and follow the families whose country changes as the ground does.">
  %SCRIPTS%
  %STYLES%
</head>
<body></body>
</html>
