.interval { min-width: 12rem }
.carried a { font-weight: 600 }

@media (max-width: 40rem) {
  .carried li { flex-wrap: wrap; row-gap: 0.25rem }
  .carried li > div { flex-basis: 100% }
  .interval { flex: 1 }
}

@media print {
  .carried button { display: none }
}
