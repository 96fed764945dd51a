/* The stock chart, and the rows that line up with its weeks. */
.fill-free { background: light-dark(#6aa121, #8cc63f) }
.fill-held { background: light-dark(#d9c5a0, #77644a) }
.fill-ended { background: light-dark(#b9b9b9, #666) }
.fill-short { background: light-dark(#d3372b, #f2756a) }

.chart { --gutter: 6rem; font-size: 0.75rem; color: var(--muted-foreground) }
.chart-row {
  position: relative;
  display: grid;
  grid-template-columns: var(--gutter) minmax(0, 1fr);
}
.chart-row > span {
  overflow: hidden;
  padding-inline-end: 0.5rem;
  text-align: end;
  text-overflow: ellipsis;
  white-space: nowrap;
}
.chart-weeks { display: grid; grid-auto-columns: minmax(0, 1fr); grid-auto-flow: column }

.plot { height: 15rem; margin-block-start: 1.75rem }
.tick {
  position: absolute;
  inset-inline: var(--gutter) 0;
  border-block-start: 1px solid var(--border);
}
.tick.zero { border-color: var(--input) }
.tick span { position: absolute; inset-inline-end: calc(100% + 0.5rem); translate: 0 -50% }

.week-bar { position: relative; height: 100%; min-width: 0; padding: 0; border-radius: 0 }
.week-bar i { position: absolute; inset-inline: 10%; min-height: 1px; print-color-adjust: exact }
.week-bar.ended .fill-held { opacity: 0.45 }
.week-bar.is-short { background: color-mix(in srgb, var(--destructive) 9%, transparent) }
button.week-bar:is(:hover, [aria-current]) {
  background: color-mix(in srgb, var(--foreground) 7%, transparent);
}
.week-bar[aria-current] { box-shadow: 0 3px var(--foreground) }
.now {
  position: absolute;
  bottom: 100%;
  left: 50%;
  translate: -50%;
  font-size: 0.75rem;
  font-weight: 600;
  color: var(--primary-text);
}

.week-axis { margin-block: 0.375rem }
.week-axis .chart-weeks > div { display: flex; flex-direction: column; align-items: center }
.week-axis b { color: var(--foreground); font-weight: 600 }

.sailings { align-items: center }
.sailings .chart-weeks {
  height: 1.625rem;
  background: linear-gradient(var(--border) 0 0) center / 100% 1px no-repeat;
}
.sailings .chart-weeks > div, .sailings button {
  display: flex;
  align-items: center;
  justify-content: center;
}
.sailings button {
  width: min(100%, 1.375rem);
  min-width: 0;
  height: 100%;
  min-height: 0;
  padding: 0;
}
.sailings i {
  min-width: 4px;
  aspect-ratio: 1;
  border-radius: 50%;
  background: light-dark(#7a5a34, #c9ab7d);
  print-color-adjust: exact;
}
.sailings .is-short i { background: var(--destructive) }

.legend {
  display: flex;
  flex-wrap: wrap;
  gap: 0.25rem 1rem;
  margin: 0;
  padding: 0;
  font-size: 0.8125rem;
  color: var(--muted-foreground);
}
.legend li { display: flex; align-items: center; gap: 0.375rem; margin: 0 }
.legend i { width: 0.75rem; height: 0.75rem; border-radius: 2px; print-color-adjust: exact }

.chart.compact { --gutter: 2.5rem }
.compact .plot { height: 7rem; margin-block-start: 1rem }
.compact .week-axis .wide-only { display: none }

@media (width < 40rem) {
  .chart { --gutter: 3.5rem }
  .plot { height: 11rem }
}
