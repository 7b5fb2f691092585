/* What's round a field may set the two variables, to fit it in a tighter place. */
.amount {
  width: 100%;
  min-width: 0;
  min-height: 1.9rem;
  padding: 0 var(--amount-padding, 0.4rem);
  font-variant-numeric: tabular-nums;
  text-align: var(--amount-align, right);
}

.amount:invalid { outline: 2px solid var(--destructive) }

/* The lever that breaks even can't be set by hand, but it's the one to watch. */
.amount:disabled {
  border-color: transparent;
  color: var(--foreground);
  background: var(--selected);
  font-weight: 700;
  opacity: 1;
}
