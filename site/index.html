<!doctype html>
<html lang="en">
<head>
  <meta charset="utf-8">
  <meta name="viewport" content="width=device-width, initial-scale=1">
  <title>Have All Cases Been Covered</title>
  <meta name="description" content="An outline for proofs by cases that finds gaps, overlaps and impossible branches.">
  %SCRIPTS%
  %STYLES%
</head>
<body></body>
</html>
