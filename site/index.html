<!doctype html>
<html lang="en">
<head>
  <meta charset="utf-8">
  <meta name="viewport" content="width=device-width, initial-scale=1">
  <title>And Rose</title>
  <meta name="description" content="A hundred thousand copies of one will, each a tiny farm whose heirs depend on where a comma landed.">
  %SCRIPTS%
  %STYLES%
</head>
<body></body>
</html>
