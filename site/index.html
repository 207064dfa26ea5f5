<!doctype html>
<html lang="en">
<head>
  <meta charset="utf-8">
  <meta name="viewport" content="width=device-width, initial-scale=1">
  <title>The Luck of the Reader</title>
  <meta name="description" content="An interactive essay on when a shortlist says more about the committee than the candidates.">
  %SCRIPTS%
  %STYLES%
</head>
<body></body>
</html>
