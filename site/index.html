<!doctype html>
<html lang="en">
<head>
  <meta charset="utf-8">
  <meta name="viewport" content="width=device-width, initial-scale=1">
  <title>Teasing a Thread of Water</title>
  <meta name="description" content="Bend a thin stream from a faucet with a charged comb, and watch it bead, break and scatter.">
  <meta name="theme-color" content="#0b1c21">
  <link rel="icon" href="/icon.svg">
  %SCRIPTS%
  %STYLES%
</head>
<body></body>
</html>
