dl { display: grid; grid-template-columns: repeat(4, 1fr); gap: 0.6rem; margin: 0 }
dl > div { padding-left: 0.85rem; border-left: 2px solid var(--border) }
dl > .total { border-color: var(--foreground) }
dt { color: var(--muted-foreground); font-size: 0.82rem }
dd { margin: 0; font-size: 1.15rem; font-weight: 650; font-variant-numeric: tabular-nums }

fieldset { display: block; min-width: 0; margin: 0; padding: 0; border: 0 }
legend { margin-bottom: 0.4rem; padding: 0; font-weight: 600 }
.hours { display: grid; grid-template-columns: repeat(12, minmax(0, 1fr)); gap: 0.4rem }
.hours label { gap: 0; text-align: center }
.hours, .peak { --amount-padding: 0.2rem; --amount-align: center }

.paste { width: 100%; margin-top: 0.6rem }

.peak { display: flex; align-items: center; gap: 0.6rem }
.peak strong { white-space: nowrap }
.peak :global(input) { flex: none; width: 3.6rem }

@media (width < 700px), (900px <= width < 1200px) {
  dl { grid-template-columns: 1fr 1fr }
  .hours { grid-template-columns: repeat(6, minmax(0, 1fr)) }
}
