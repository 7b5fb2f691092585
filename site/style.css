@import "stet/look";

/* Each view's own styles are beside it, in src/views. These are the ones that they share. */
@palette { color: #4650c0; gray: warm; buttons: ink }

:root {
  --font-heading: "Iowan Old Style", "Palatino Linotype", Palatino, Georgia, serif;
  --paper: light-dark(#f5f1e8, #100e0c);
}

html, body { background: var(--paper) }
h2 { font-family: var(--font-heading); font-size: 1.4rem }
h1, h2, h3, p { margin: 0 }

.band-peak { --band: #cf4520; --on-band: #fff }
.band-day { --band: #8fc3dd; --on-band: #10293a }
.band-sun { --band: #f6bf3c; --on-band: #3a2a00 }
.band-night { --band: light-dark(#3b429f, #5a62cf); --on-band: #fff }

.load-base { --load: light-dark(#cfc8ba, #55525a) }
.load-washer, .load-dishwasher { --load: #22a79c }
.load-car { --load: #a56be0 }

/* For a bill or a peak, down is the good direction. */
.trend-down { --trend: var(--success); color: var(--trend) }
.trend-level { --trend: var(--muted-foreground); color: var(--trend) }
.trend-up { --trend: var(--destructive); color: var(--trend) }

.page {
  display: grid;
  grid-template-columns: minmax(0, 1fr);
  gap: 1rem;
  max-width: 92rem;
  margin: auto;
  padding: 1rem 1.5rem 2.5rem;
}

.masthead { display: flex; flex-wrap: wrap; align-items: center; gap: 0.4rem 1rem }
.masthead h1 { width: 24rem; font-size: 2rem; letter-spacing: -0.01em }
.masthead .row { --gap: 0.3rem }
.masthead select { width: 10rem }
.masthead > p { flex: 1 1 22rem; color: var(--muted-foreground) }
.masthead strong { display: block; color: var(--foreground) }
main { display: grid; grid-template-columns: 24rem minmax(0, 1fr); align-items: start; gap: 1rem }
.results { display: grid; grid-template-columns: minmax(0, 1fr); gap: 1rem }

.panel {
  display: grid;
  grid-template-columns: minmax(0, 1fr);
  gap: 1rem;
  padding: 1.25rem;
  border: 1px solid var(--border);
  border-radius: 1rem;
  background: var(--card);
}

.panel > header {
  display: flex;
  flex-wrap: wrap;
  align-items: start;
  justify-content: space-between;
  gap: 0.6rem 1rem;
}

.panel hgroup { flex: 1 1 20rem }

/* The tariff stays beside whichever results are being read. */
.editor-column { grid-row: span 2; align-self: stretch }

.editor {
  position: sticky;
  top: 0.5rem;
  max-height: calc(100vh - 1rem);
  gap: 0.7rem;
  padding: 1rem;
  overflow-y: auto;
}

.hint { color: var(--muted-foreground); font-size: 0.8rem }

.small-print {
  display: grid;
  grid-template-columns: repeat(auto-fit, minmax(13rem, 1fr));
  gap: 0.8rem 2rem;
  padding: 0.25rem 1.25rem;
}

.legend {
  display: flex;
  flex-wrap: wrap;
  justify-content: center;
  gap: 0.2rem 1.25rem;
  margin: 0;
  padding: 0;
  color: var(--muted-foreground);
  font-size: 0.8rem;
}

.legend li { display: flex; align-items: center; gap: 0.4rem; margin: 0 }

.legend li::before {
  content: "";
  width: 0.9rem;
  height: 0.7rem;
  border-radius: 3px;
  background: var(--load);
}

.legend .line::before { height: 2px; background: var(--foreground) }

/* The comparison needs the whole width here, to keep its columns side by side. */
@media (width < 1280px) {
  .editor-column { grid-row: 1 }
  .lower { grid-column: 1 / -1 }
}

@media (width < 900px) {
  .page { padding-inline: 0.6rem }
  .panel { padding: 1rem 0.8rem }
  main { grid-template-columns: minmax(0, 1fr) }
  .editor { position: static; max-height: none }
}

@media (prefers-reduced-motion: reduce) {
  * { transition: none !important }
}
