svg { position: absolute; inset: 0; width: 100%; height: 100% }
path { transition: d 0.3s ease-out }
.layer { fill: var(--load); shape-rendering: crispEdges }

.today {
  fill: none;
  stroke: var(--foreground);
  stroke-width: 1.5;
  vector-effect: non-scaling-stroke;
}

.tint {
  position: absolute;
  inset-block: -1.4rem 0;
  container-type: inline-size;
  background: color-mix(in srgb, var(--band) 9%, transparent);
}

.tint span {
  display: block;
  height: 1.4rem;
  color: var(--on-band);
  background: var(--band);
  font-size: 0.75rem;
  line-height: 1.4rem;
  text-align: center;
}

@container (width < 1.6rem) {
  .tint b { visibility: hidden }
}

.gridline { position: absolute; inset-inline: 0; border-top: 1px solid var(--border) }

.gridline span {
  position: absolute;
  right: calc(100% + 0.4rem);
  translate: 0 -50%;
  color: var(--muted-foreground);
  font-size: 0.75rem;
  white-space: nowrap;
}

.axis { position: absolute; inset: 100% 0 auto; color: var(--muted-foreground); font-size: 0.75rem }
.axis span { position: absolute; top: 0.25rem; translate: -50% }
