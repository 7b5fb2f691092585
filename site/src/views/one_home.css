dl { display: flex; gap: 1.25rem; margin: 0 0 0.3rem }
dt { color: var(--muted-foreground); font-size: 0.8rem; white-space: nowrap }
dd { margin: 0; font-size: 1.3rem; font-weight: 650; font-variant-numeric: tabular-nums }

/* It hangs in the gap above the chart, so that it moves nothing when it appears. */
.uncapped {
  display: flex;
  justify-content: end;
  contain: inline-size;
  margin-bottom: -1lh;
  color: var(--muted-foreground);
  font-size: 0.8rem;
  font-weight: 400;
  line-height: 1rem;
  white-space: nowrap;
}

/* The lanes line up with the chart above them. */
.meter, .runs { margin: 0 0.4rem 0 3.6rem }
.meter { position: relative; height: 7.5rem; margin-block: 1.4rem 1rem }
.runs { display: grid; gap: 0.7rem; padding: 0; list-style: none }
.runs li { margin: 0 }

.limit {
  position: absolute;
  inset: -0.5rem calc(100% + 0.4rem) auto auto;
  width: 2.4rem;
  color: var(--muted-foreground);
  font-size: 0.75rem;
  line-height: 1.2;
  text-align: right;
}

section { --allowed: color-mix(in srgb, var(--foreground) 13%, transparent) }

.lane {
  position: relative;
  height: 1.1rem;
  margin-top: 0.2rem;
  background: linear-gradient(var(--border) 0 0) center / 100% 1px no-repeat;
}

.lane span {
  position: absolute;
  inset-block: 0;
  border-radius: 3px;
  transition: left 0.3s ease-out, width 0.3s ease-out;
}

.allowed, .legend .allowed-key::before { background: var(--allowed) }
.usual, .legend .usual-key::before { border: 1.5px solid var(--foreground) }
.running { background: var(--load) }
