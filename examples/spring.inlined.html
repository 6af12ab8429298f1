<!doctype html>
<html lang="en">
<head>
<meta charset="utf-8">
<title>Spring at the bench</title>
<style>
a:hover { color: #000 !important }
@media (max-width: 620px) {
  .card { width: 100% !important }
  .card td { padding: 12px !important }
}
</style>
</head>
<body style="margin: 0; background: #faf7f2; font: 16px/1.5 'Iowan Old Style', Georgia, serif">
<table id="feature" class="card" style="width: 600px; margin: 24px auto; border-right: 1px solid #d9c9a3; border-bottom: 1px solid #d9c9a3; border-left: 1px solid #d9c9a3; border-top: 4px solid #8a6d1f">
  <tr><td style="padding: 24px">
    <h1 style="margin: 0 0 16px">Spring at the bench</h1>
    <p style="margin: 0 0 16px; font-style: italic">We’ve cast twelve new rings in recycled gold.</p>
    <p class="price" style="margin-right: 0; margin-bottom: 16px; margin-left: 0; margin-top: 8px; font-weight: bold; color: #444">From £240</p>
    <a href="https://workshop.example/rings?from=spring&amp;list=2" style="color: #8a6d1f">See the rings</a>
  </td></tr>
</table>
</body>
</html>
