<!doctype html>
<title>Home</title>
<nav><a class="current" href="prices.html">Prices</a></nav>
