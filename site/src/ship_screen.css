.interval { min-width: 12rem }
.carried a { font-weight: 600 }

@media print {
  .carried button { display: none }
}
