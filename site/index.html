<!doctype html>
<html lang="en">
<head>
  <meta charset="utf-8">
  <meta name="viewport" content="width=device-width, initial-scale=1">
  <title>Gaps in the Fossil Record</title>
  <meta name="description" content="Set a family tree against geological time, and see the missing history that it implies.">
  %SCRIPTS%
  %STYLES%
</head>
<body></body>
</html>
