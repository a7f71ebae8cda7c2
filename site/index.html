<!doctype html>
<html lang="en">
<head>
  <meta charset="utf-8">
  <meta name="viewport" content="width=device-width, initial-scale=1">
  <title>Where the Mail Lands</title>
  <meta name="description" content="Compare who would really receive each address’s mail on an old and a new mail host.">
  %SCRIPTS%
  %STYLES%
</head>
<body></body>
</html>
