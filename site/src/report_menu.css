.report { color: var(--muted-foreground) }

@media print {
  .report, .reported { display: none }
}
