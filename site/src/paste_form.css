.paste { width: 38rem }
textarea { min-height: 8rem; max-height: 16rem; font-family: ui-monospace, monospace; font-size: 0.8125rem }
.preview p { max-width: none; margin: 0; overflow-wrap: anywhere }
