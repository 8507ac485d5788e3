nav > a { color: navy }
nav > a:hover { color: red }
nav.open { display: block }
.old-banner { color: orange }
tbody tr:nth-child(even) { background: #eee }
::-webkit-scrollbar { width: 8px }

@media print {
  nav + table td > a { color: black }
}
