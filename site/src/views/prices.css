.levers { display: grid; gap: 0.25rem; padding-top: 0.7rem; border-top: 1px solid var(--border) }

.lever, .cap {
  display: grid;
  grid-template-columns: 5.6rem minmax(0, 1fr) 3.6rem 2.9rem;
  align-items: center;
  gap: 0.4rem;
}

.band-fee, .cap { --band: var(--muted-foreground) }
.cap .name { grid-column: span 2 }

.name {
  display: grid;
  align-content: center;
  height: 2rem;
  padding-left: 0.5rem;
  border-left: 4px solid var(--band);
  line-height: 1.15;
}

small {
  overflow: hidden;
  color: var(--muted-foreground);
  font-size: 0.72rem;
  text-overflow: ellipsis;
  white-space: nowrap;
}

input[type="range"] { --ring: var(--band); width: 100%; min-width: 0; min-height: 1.9rem; margin: 0 }

.balancer { display: flex; align-items: center; gap: 0.75rem; white-space: nowrap }
.balancer select { flex: 0 1 calc(100% - 10.1rem); min-width: 0; margin-left: auto }
.balancer + .balancer { margin-top: -0.4rem }

/* It has its room even with no cap, so that setting one moves nothing. */
.hint { min-height: 1lh; margin-block: -0.5rem; line-height: 1.125rem; text-align: right }

.alert { padding: 0.4rem 0.7rem; font-size: 0.8rem }
