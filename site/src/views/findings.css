h2 {
  display: flex;
  align-items: center;
  gap: 0.75rem;
  font-size: clamp(1.2rem, 2.1vw, 1.7rem);
}

h2 :global(svg) {
  flex: none;
  box-sizing: content-box;
  width: 1.25rem;
  height: 1.25rem;
  padding: 0.5rem;
  border-radius: 50%;
  color: var(--tone);
  background: color-mix(in srgb, var(--tone) 14%, transparent);
}

.verdict-no_better { --tone: var(--muted-foreground) }
.verdict-flatter { --tone: var(--success) }
.verdict-second_peak, .verdict-new_lower_peak, .verdict-new_equal_peak { --tone: var(--warning) }
.verdict-higher_evening, .verdict-new_higher_peak { --tone: var(--destructive) }

.figures { display: grid; grid-template-columns: 13fr 13fr 14fr 18fr 13fr; gap: 0.6rem; margin: 0 }
.figures > div { padding-left: 0.85rem; border-left: 2px solid var(--border) }
dt, dd { margin: 0; font-size: 0.82rem; color: var(--trend, var(--muted-foreground)) }

.figure {
  color: var(--foreground);
  font-size: 1.6rem;
  font-weight: 650;
  font-variant-numeric: tabular-nums;
  line-height: 1.3;
  white-space: nowrap;
}

.figure small { font-size: 0.9rem; font-weight: 400 }

/* It has its room even with no cap. A cap is set as its field is left, and mustn't move what's being
   clicked. */
.cap-line { min-height: 1lh; margin-block: -0.5rem; font-size: 0.9rem; line-height: 1.125rem }
#capped { padding-left: 0.85rem; border-left: 2px solid var(--border); font-weight: 600 }

/* However many rows there are, the margin stays beside revenue. */
@media (width < 1360px) {
  .figures { grid-template-columns: repeat(3, 1fr) }
  .figure { font-size: 1.35rem }
  #savers { grid-area: 1 / 3 }
  .cap-line { min-height: 2lh }
}

@media (width < 600px), (900px <= width < 1100px) {
  .figures { grid-template-columns: 1fr 1fr }
  #savers { grid-area: auto / span 2 }
  .cap-line { min-height: 3lh }
}

/* Its height is fixed, so that the sliders below it stay under the finger. */
#glance {
  height: 4.6rem;
  align-content: center;
  padding-inline: 0.7rem;
  border-radius: 0.6rem;
  color: var(--tone);
  background: color-mix(in srgb, var(--tone) 10%, transparent);
  font-weight: 600;
  text-align: center;
}

/* A line mustn't break between a minus and its amount. */
#margin span, #glance span { white-space: nowrap }

@media (width >= 900px) {
  #glance { display: none }
}
