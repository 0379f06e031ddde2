<!doctype html>
<html lang="en">
<head>
  <meta charset="utf-8">
  <meta name="viewport" content="width=device-width, initial-scale=1">
  <meta name="description" content="Pour dye into sinkholes, read the pulses at the springs, and map a cave that nobody can enter.">
  <link rel="icon" href="/icon.svg">
  <title>Green Dye, Hidden River</title>
  %SCRIPTS%
  %STYLES%
</head>
<body></body>
</html>
