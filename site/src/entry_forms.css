.entry-form p { overflow-wrap: anywhere }
