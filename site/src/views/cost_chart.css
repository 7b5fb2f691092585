.chart { position: relative; height: 9rem; margin: 1.6rem 0.4rem 1rem 3.6rem }
svg { position: absolute; inset: 0; width: 100%; height: 100% }
path { transition: d 0.3s ease-out }

.covered { --load: light-dark(#cfc8ba, #55525a) }
.uncovered { --load: var(--destructive) }
.covered, .uncovered { fill: var(--load); shape-rendering: crispEdges }

.price {
  fill: none;
  stroke: var(--foreground);
  stroke-width: 2;
  vector-effect: non-scaling-stroke;
}

/* It keeps its line when it's empty, so that the fields below it stay under the pointer. */
#below-cost { min-height: 1lh; margin-block: -0.4rem; font-weight: 600; text-align: center }

@media (width < 900px) {
  .chart { margin-left: 2rem }
}
