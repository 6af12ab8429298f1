<!doctype html>
<html lang="en">
<head>
<meta charset="utf-8">
<title>Spring at the bench</title>
<style>
  body { margin: 0; background: #faf7f2; font: 16px/1.5 "Iowan Old Style", Georgia, serif }
  h1, p { margin: 0 0 16px }
  a { color: #8a6d1f }
  a:hover { color: #000 }

  .card { width: 600px; margin: 24px auto; border: 1px solid #d9c9a3 }
  #feature { border-top: 4px solid #8a6d1f }
  .card td { padding: 24px }
  .price { margin-top: 8px; font-weight: bold }
  h1 + p { font-style: italic }

  @media (max-width: 620px) {
    .card { width: 100% }
    .card td { padding: 12px }
  }
</style>
</head>
<body>
<table id="feature" class="card">
  <tr><td>
    <h1>Spring at the bench</h1>
    <p>We’ve cast twelve new rings in recycled gold.</p>
    <p class="price" style="color: #444">From £240</p>
    <a href="https://workshop.example/rings?from=spring&amp;list=2">See the rings</a>
  </td></tr>
</table>
</body>
</html>
