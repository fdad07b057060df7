.entry-form p { overflow-wrap: anywhere }
.entry-form form p { margin: 0 }
