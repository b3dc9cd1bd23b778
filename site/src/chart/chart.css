#chart {
  --head-width: 8.75rem;
  --boats-height: 3.9rem;
  grid-column: 1 / -1;
  overflow-x: auto;
  scroll-behavior: smooth;
  border: 1px solid var(--hairline);
  border-radius: 14px;
  background: var(--panel);
}

.sheet { position: relative; min-width: calc(var(--head-width) + 36 * var(--narrowest-swell)) }

/* Every row has a head, which stays put as the chart scrolls, and a track of 36 swells. */
.sheet :global(.chart-row) {
  position: relative;
  display: grid;
  grid-template-columns: var(--head-width) 1fr;
  align-items: stretch;
  gap: 0;
}

.sheet :global(.chart-head) {
  position: sticky;
  left: 0;
  z-index: 3;
  display: flex;
  align-items: center;
  gap: 0.6rem;
  padding-left: 0.8rem;
  border-right: 1px solid var(--hairline);
  background: var(--head-color, var(--panel));
}

.sheet :global(.chart-track) {
  display: grid;
  grid-template: 100% / repeat(36, minmax(0, 1fr));
  place-items: center;
}

.sheet :global(.chart-track > *) { grid-row: 1 }

.served { --tone: var(--gold) }
.waiting { --tone: #c3cfe6 }
.lost { --tone: #66738f }

.passage {
  --hull: color-mix(in srgb, var(--tone) 65%, var(--panel));
  --sail: var(--tone);
  display: flex;
  flex-direction: column;
  align-items: center;
  justify-content: end;
  gap: 2px;
  width: 100%;
  height: var(--boats-height);
}

.passage svg { width: 100%; max-width: 2.1rem }

.fare {
  min-width: min(100% - 1px, 1.5rem);
  border: 1px solid var(--tone);
  border-radius: 1rem;
  color: var(--tone);
  font-size: 0.75rem;
  font-weight: 700;
  line-height: 1.1rem;
  text-align: center;
}

.waiting .fare, .lost .fare { border-color: var(--hairline); color: var(--mist); font-weight: 400 }
.served.passed .fare { background: var(--gold); color: var(--night) }
.fare.would-pay, .fare.would-lose { border: 1px dashed; color: var(--tone); font-weight: 700 }
.passage:has(.would-pay) { --tone: white }
.passage:has(.would-lose) { --tone: var(--alarm) }

.backdrop {
  position: absolute;
  inset: 0 0 0 var(--head-width);
  background: linear-gradient(to left, var(--hairline) 1px, transparent 0) 0 0 / calc(100% / 12);
}

.this-turn { place-self: stretch; background: #ffffff12; box-shadow: inset 0 -3px var(--ivory) }
.costly-turn { place-self: stretch; background: color-mix(in srgb, var(--alarm) 11%, transparent) }
.playhead { place-self: stretch; background: #ffffff26; box-shadow: inset 0 -3px var(--gold) }

.line {
  align-self: start;
  width: 2px;
  height: calc((var(--lanes) + 0.5) * var(--lane-height));
  margin-top: calc(var(--rolls-room) + var(--boats-height));
  background: var(--tone);
  opacity: 0.25;
}

.line.served { opacity: 0.8 }

.ruler { height: 1.7rem; color: var(--mist); font-size: 0.7rem }
.ruler .chart-track :nth-child(3n + 1) { color: var(--ivory); font-weight: 700 }

@media (max-width: 700px) {
  #chart { --head-width: 5rem; --lane-height: 2.75rem }
  .sheet :global(.chart-head) { gap: 0.35rem; padding-left: 0.4rem }
}

@media (max-height: 500px) and (min-width: 640px) {
  #chart {
    --head-width: 5rem;
    --boats-height: 3.2rem;
    --lane-height: min(2.75rem, (100svh - 6.5rem - var(--rolls-room) - var(--review-room) * 0.8) / 5);
    position: sticky;
    top: 0.4rem;
    grid-area: 1 / 2 / -1;
    align-self: start;
    margin: 0.4rem 0.4rem 0;
  }

  .sheet :global(.chart-head) { gap: 0.35rem; padding-left: 0.4rem }
}
