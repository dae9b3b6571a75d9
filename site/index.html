<!doctype html>
<html lang="en">
<head>
  <meta charset="utf-8">
  <meta name="viewport" content="width=device-width, initial-scale=1">
  <title>Referred to Another Ministry</title>
  <meta name="description" content="A duel of paperwork. Route one petition through nine ministries, and land it on your desk with no referral outstanding.">
  <link rel="icon" href="/icon.svg">
  %SCRIPTS%
  %STYLES%
</head>
<body></body>
</html>
