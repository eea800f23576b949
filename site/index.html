<!doctype html>
<html lang="en">
<head>
  <meta charset="utf-8">
  <meta name="viewport" content="width=device-width, initial-scale=1">
  <title>Potato in the Dish</title>
  <meta name="description" content="Drive a mirrored satellite dish across a farm, and cook a potato by sunlight on the way.">
  <link rel="icon" href="/potato.svg">
  %SCRIPTS%
  %STYLES%
</head>
<body></body>
</html>
