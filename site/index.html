<!doctype html>
<html lang="en">
<head>
  <meta charset="utf-8">
  <meta name="viewport" content="width=device-width, initial-scale=1">
  <title>Which Is More Like Hers</title>
  <meta name="description" content="Recover an unwritten recipe by baking two batches at a time, and hearing only which one Grandfather finds closer.">
  <link rel="icon" href="/bowl.svg">
  %SCRIPTS%
  %STYLES%
</head>
<body></body>
</html>
