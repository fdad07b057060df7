.welcome { display: grid; grid-template-columns: repeat(auto-fit, minmax(min(24rem, 100%), 1fr)); min-height: 100dvh }
.pitch, .entrance { display: grid; align-content: center; gap: 1.25rem; padding: clamp(1.25rem, 6vw, 5rem) }
.pitch { background: var(--navy); color: var(--foreground) }
h1 { margin: 0; font-size: clamp(1.75rem, 3.5vw, 2.75rem) }
p { max-width: 30rem; margin: 0; font-size: 1.0625rem }
a { justify-self: start; font-size: 1.0625rem }

.picture { position: relative; display: grid; gap: 0.625rem; max-width: 30rem; padding-block: 0.75rem }
.picture::after { content: ""; position: absolute; inset: 0 auto 0 55%; border-left: 2px solid var(--foreground) }
.picture > span { display: flex; height: 0.875rem }
.used { background: var(--verdict-color) }
.thrown-away { background: var(--thrown-away-hatch) }

@media (max-width: 48rem) {
  .picture { display: none }
  .entrance { align-content: start }
}
