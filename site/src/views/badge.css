.case-number {
  display: inline-block;
  flex: none;
  min-width: 1.75rem;
  padding: 0 0.45rem;
  border-radius: 6px;
  font: 600 0.8rem/1.75rem var(--font-sans);
  font-variant-numeric: tabular-nums;
  text-align: center;
}

.case-number:not(.tinted) { box-shadow: inset 0 0 0 1.5px var(--rule) }
