/* The labels hang outside the plot, so that its width is exactly the axis. */
.lives { --labels: 8rem; --axis-margins: var(--labels) 3.5rem }
.chart { --thumb: 1.25rem; padding-inline: var(--axis-margins) }
.plot { position: relative; margin-bottom: 1.5rem; cursor: col-resize; user-select: none }

/* The slider is wider by its thumb, whose middle then lines up with the interval. */
input[type=range] {
  appearance: none;
  display: block;
  width: calc(100% + var(--thumb));
  max-width: none;
  height: 1.75rem;
  margin: 0 calc(var(--thumb) / -2);
  padding: 0;
  background: linear-gradient(var(--input) 0 0) center / calc(100% - var(--thumb)) 2px no-repeat;
  cursor: grab;
}

input::-webkit-slider-runnable-track { height: var(--thumb); background: none }
input::-moz-range-track, input::-moz-range-progress { background: none }

input::-webkit-slider-thumb {
  appearance: none;
  width: var(--thumb);
  height: var(--thumb);
  margin: 0;
  border: 0;
  border-radius: 50%;
  background: var(--foreground);
}

input::-moz-range-thumb {
  width: var(--thumb);
  height: var(--thumb);
  border: 0;
  border-radius: 50%;
  background: var(--foreground);
}

.tick, .interval-line { position: absolute; top: 0; bottom: 0; pointer-events: none }
.tick { border-left: 1px solid var(--border) }
.tick span { position: absolute; top: 100%; translate: -50% 0.25rem }
.interval-line { top: -0.75rem; width: 2px; translate: -50%; background: var(--foreground) }

.bars, .legend { display: flex; margin: 0; list-style: none }
.bars { flex-direction: column; padding: 0.25rem 0 }
.bars li { position: relative; display: flex; align-items: center; height: 1.125rem; margin: 0 }
.bars li:hover { background: var(--secondary) }

.ship, .hours, .tick span, .legend { font-size: 0.75rem; color: var(--muted-foreground) }
.ship, .hours { position: absolute; white-space: nowrap }
.ship { right: 100%; width: var(--labels); padding-right: 0.75rem; overflow: hidden; text-overflow: ellipsis }
.hours { left: 100%; width: 3.5rem; text-align: right; font-variant-numeric: tabular-nums }

.used, .thrown-away { flex: none; height: 60%; print-color-adjust: exact }
.used { background: var(--verdict-color) }
.thrown-away { background: var(--thrown-away-hatch) }
.unseen { flex: none; border-top: 2px dotted var(--verdict-color) }

/* The mark at a bar's end takes no room, so that the bar keeps its true length. */
.ending { position: relative; z-index: 1; flex: none; width: 0 }

.ending::before {
  content: "";
  position: absolute;
  width: 0.75rem;
  height: 0.75rem;
  translate: -50% -50%;
  box-sizing: border-box;
  print-color-adjust: exact;
}

.failed::before {
  background: var(--foreground);
  clip-path: polygon(18% 0, 50% 32%, 82% 0, 100% 18%, 68% 50%, 100% 82%, 82% 100%, 50% 68%, 18% 100%, 0 82%, 32% 50%, 0 18%);
}

.sound::before { border: 2px solid var(--foreground); border-radius: 50%; background: var(--background) }

.legends { display: grid; gap: 0.25rem }
.legend { flex-wrap: wrap; gap: 0.25rem 1rem; padding: 0 }
.legend li { display: flex; align-items: center; gap: 0.375rem; margin: 0 }
.legend .used, .legend .thrown-away { width: 1.125rem; height: 0.625rem }
.legend .ending { margin-inline: 0.375rem }

.roomy .bars li { height: 1.875rem }

.dense { --axis-margins: 1rem 1.5rem }
.dense .bars { height: 36rem }
.dense .bars li { flex: 1; min-height: 0; height: auto }
.dense .ship, .dense .hours { display: none }
.dense.by-ship { --axis-margins: var(--labels) 1.5rem }
.dense.by-ship .starts-ship .ship { display: block; top: 0 }
.by-ship .starts-ship:not(:first-child) { margin-top: 0.5rem }
.dense .bars .ending::before { scale: 0.55; transform-origin: center }

@media (max-width: 40rem) {
  .lives { --labels: 5.5rem }
  .lives:not(.dense) { --axis-margins: var(--labels) 3rem }
  .hours { width: 3rem }
  .ship { padding-right: 0.375rem }
  .tick:nth-child(even) span { display: none }
}
