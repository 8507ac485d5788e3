<!doctype html>
<title>Prices</title>
<table>
  <tr><td>Tea<td>2
  <tr id="cake"><td>Cake<td>3
</table>
