.chart {
  position: relative;
  height: clamp(13rem, min(36vh, 50vw), 22rem);
  margin: 1.6rem 0.4rem 1rem 3.6rem;
}

.flag {
  position: absolute;
  margin-bottom: 0.3rem;
  padding: 0.05rem 0.5rem;
  border-radius: 1rem;
  color: var(--background);
  background: var(--foreground);
  font-size: 0.75rem;
  font-weight: 600;
  white-space: nowrap;
  transition: 0.3s ease-out;
}

.cursor {
  position: absolute;
  inset-block: 0;
  background: color-mix(in srgb, var(--foreground) 18%, transparent);
  pointer-events: none;
}

#readout {
  position: absolute;
  inset: 0.5rem auto auto calc(100% + 0.4rem);
  width: max-content;
  padding: 0.5rem 0.7rem;
  border: 1px solid var(--border);
  border-radius: 0.5rem;
  background: var(--popover);
  box-shadow: 0 4px 14px #0002;
  font-size: 0.8rem;
}

#readout.on-left { inset-inline: auto calc(100% + 0.4rem) }
#readout p { display: flex; justify-content: space-between; gap: 0.8rem; margin: 0 }
