@import "stet/look";
@import "./chart.css";

/* The build works out the page's colors from this one. `stet doc PAGE-PARTS.look` has the other settings, and the classes. */
@palette { color: #4d7c0f; gray: warm }

.logo { width: 1.75rem; height: 1.75rem; flex: none }
.short-form { max-width: 26rem }
.tight { --gap: 0.375rem }
footer > .aside { margin-inline-end: auto }
td .badge { margin-inline: 0 }
.list small { white-space: normal }
.pair { display: grid; grid-template-columns: repeat(auto-fit, minmax(9rem, 1fr)); gap: 1rem }

/* A shipment's note is shown as it was typed, and wraps even if it has no spaces. */
.order-note { white-space: pre-wrap; overflow-wrap: anywhere }
.history .order-note { margin-block: 0.25rem }
:is(.history, .cuts) .order-note {
  padding-inline-start: 0.5rem;
  border-inline-start: 2px solid var(--primary);
}

/* Signing in */
.doorway { padding-block-start: 12vh }
.sign-in .logo { width: 3.5rem; height: 3.5rem }
.sign-in { width: 100%; max-width: 24rem; margin-inline: auto }
.signed-out { visibility: hidden }
.sign-in-again { width: 26rem; border: 0; background: none; box-shadow: none }
.sign-in-again[open] { display: grid; gap: 1rem }
.sign-in-again > .row { order: -1 }
.sign-in-again::backdrop { background: var(--background) }

/* The list of seasons. A card's link covers all of it. */
.season {
  position: relative;
  display: grid;
  grid-template-columns: repeat(auto-fit, minmax(min(24rem, 100%), 1fr));
  gap: 1rem 2rem;
}
.season:hover { border-color: var(--primary) }
.season h2 { font-size: 1.25rem }
.season h2 a { color: inherit; text-decoration: none }
.season h2 a::after { content: ""; position: absolute; inset: 0; z-index: 1 }
.season .stats { display: flex; flex-wrap: wrap; gap: 0 2rem }
.season .stats > div { flex: none; container-type: normal }
.season dd { font-size: 1.375rem }
.sketch { min-height: 6rem }

/* A season */
.season-nav {
  display: flex;
  gap: 1.5rem;
  margin-block-start: 0.5rem;
  border-block-end: 1px solid var(--border);
}
.season-nav a {
  margin-block-end: -1px;
  padding-block: 0.5rem;
  border-block-end: 2px solid transparent;
  color: var(--muted-foreground);
  font-weight: 500;
  text-decoration: none;
}
.season-nav .badge { margin-inline-start: 0.375rem }
.season-nav a:hover { color: var(--foreground) }
.season-nav a[aria-current] { border-color: var(--primary); color: var(--foreground) }
.stats > div { border: 0 }
.stats + section { margin-block-start: 1.25rem }
.headline dd, .free-trays { color: var(--primary-text) }
.deficit { color: var(--destructive); font-weight: 600 }
.weeks tr:has(.deficit) { --row-background: var(--destructive-soft) }
.weeks :is(th, td):first-child { width: 3rem }

/* A phone has room for the stock and the free trays, and not for what's packed and loaded. */
@media (width < 40rem) {
  .weeks :is(th, td):is(:nth-child(3), :nth-child(4)) { display: none }
}

.week-panel {
  display: flex;
  flex-wrap: wrap;
  align-items: center;
  gap: 0.5rem 2rem;
  padding: 0.875rem 1.25rem;
  border-radius: var(--radius);
  background: var(--muted);
}
.week-panel hgroup { min-width: 12rem }
.week-panel h3 { font-size: 1.25rem }
.week-panel .reason { flex: 1 1 16rem; max-width: none }

.shortfall {
  display: grid;
  gap: 0.5rem;
  padding: 1rem 1.25rem;
  border: 1px solid color-mix(in srgb, var(--destructive) 30%, transparent);
  border-radius: var(--radius);
  background: color-mix(in srgb, var(--destructive-soft) 45%, var(--background));
}
.shortfall h2 { display: flex; align-items: center; gap: 0.5rem; color: var(--destructive) }
.shortfall > p { max-width: none; margin: 0 }
.short-week {
  display: flex;
  flex-wrap: wrap;
  align-items: center;
  gap: 0.5rem;
  padding-block-start: 0.5rem;
  border-block-start: 1px solid color-mix(in srgb, var(--destructive) 15%, transparent);
}
.short-week hgroup { flex: 0 0 10rem }
.short-week h3 { font-size: 1em }
.short-week ul {
  display: grid;
  flex: 1 1 16rem;
  grid-template-columns: repeat(auto-fill, minmax(min(18rem, 100%), 1fr));
  gap: 0.5rem;
  margin: 0;
  padding: 0;
}
.short-week li {
  display: flex;
  align-items: center;
  justify-content: space-between;
  gap: 0.5rem;
  margin: 0;
  padding: 0.375rem 0.75rem;
  border-radius: var(--radius);
  background: var(--card);
}
.short-week small { display: block }

.shortfall > button { justify-self: start; border: 1px solid var(--input); background: var(--card) }

/* Sharing out a shortfall */
.season-nav + .proposal { padding-block-start: 0; border: 0 }
.asks {
  display: grid;
  grid-template-columns: repeat(auto-fill, minmax(min(24rem, 100%), 1fr));
  align-items: start;
  gap: 1rem;
}
.ask.mine { order: -1 }
.ask .why { margin: 0; overflow-wrap: anywhere }
.ask details { border: 0 }
.ask summary { padding-block: 0.25rem }
.cuts tr:has(+ .note-row) > td { padding-block-end: 0.125rem; border-block-end: 0 }
.cuts .note-row > td { height: auto; padding-block-start: 0 }
.market-totals li > div { flex: 1 }
.market-totals label { flex: none }
.share-out form > footer {
  position: sticky;
  bottom: -1.5rem;
  z-index: 2;
  margin-block-end: -1.5rem;
  padding-block: 0.75rem;
  background: var(--card);
}

/* A phone has no room for a cut's arrival, or in a preview for its shipment's old size. */
@media (width < 40rem) {
  .cuts :is(th, td):nth-last-child(4), .share-out .cuts :is(th, td):nth-last-child(3) { display: none }
  .cuts :is(th, td) { padding-inline: 0.25rem }
}

/* A shipment's dialog */
dialog.booking, dialog.share-out {
  width: 40rem;
  max-width: calc(100vw - 1rem);
  text-align: start;
  white-space: normal;
}
.verdict {
  display: grid;
  gap: 0.375rem;
  align-content: center;
  min-height: 4.5rem;
  padding: 0.75rem 1rem;
  border-radius: var(--radius);
  background: var(--muted);
}
.verdict > * { margin: 0 }
.verdict p { display: flex; align-items: center; gap: 0.5rem }
:is(.verdict, .past-week) button, .week-panel > button {
  border: 1px solid var(--input);
  background: var(--card);
}
:is(.verdict, .past-week) button:hover, .week-panel > button:hover { background: var(--selected) }
.verdict svg { flex: none }
.verdict .row:empty { display: none }
.past-week { align-items: center; justify-content: space-between }

/* The packing estimate */
.adjuster { display: flex; flex-flow: row wrap; align-items: end; gap: 0.75rem }
.adjuster, .packing { max-width: none }
.adjuster button { align-self: end }
.adjuster input { width: 6rem }
.adjuster p { margin-block-end: 0.4rem }
.packing { display: grid; grid-template-columns: minmax(0, 1fr); align-items: start; gap: 2rem }
.packing input[inputmode] { width: 6.5rem; text-align: end; font-variant-numeric: tabular-nums }
.packing .revised { background: var(--warning-soft) }
.save-row { display: flex; flex-wrap: wrap; align-items: end; gap: 0.5rem }
.save-row > div { flex: 1 1 14rem }
.preview .shortfall h2 { font-size: 1em }

@media (width >= 60rem) {
  .packing { grid-template-columns: minmax(0, 2fr) minmax(0, 3fr) }
  .preview { position: sticky; top: 4.5rem; max-height: calc(100dvh - 5.5rem); overflow: auto }
}
