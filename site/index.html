<!doctype html>
<html lang="en">
<head>
  <meta charset="utf-8">
  <!-- A phone's keyboard shortens the window, so that it doesn't hide the message of calls. -->
  <meta name="viewport"
    content="width=device-width, initial-scale=1, interactive-widget=resizes-content">
  <title>Running Late · Kabaddi tournament console</title>
  %SCRIPTS%
  %STYLES%
</head>
<body></body>
</html>
