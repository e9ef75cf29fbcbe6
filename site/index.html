<!doctype html>
<html lang="en">
<head>
  <meta charset="utf-8">
  <meta name="viewport" content="width=device-width, initial-scale=1">
  <meta name="description" content="Help a malleefowl hatch his buried eggs, by piling and scraping sand.">
  <link rel="icon" href="/icon.svg">
  <title>The Malleefowl’s Mound</title>
  %SCRIPTS%
  %STYLES%
</head>
<body></body>
</html>
