.entry-form p { overflow-wrap: anywhere }
.entry-form form p { margin: 0 }
.marked-by { flex-direction: column; gap: 0.5rem }
.marked-by p { margin: 0 }
