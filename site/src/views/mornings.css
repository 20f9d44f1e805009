.mornings { grid-column: 1 / -1; min-width: 0; }
.aside { margin-bottom: 8px; }
.shortfall { display: inline-flex; align-items: center; gap: 3px; vertical-align: top; }
.ready { color: var(--good); font-weight: 650; }

/* Here the rows aren't cards yet, and there's little room for nine columns. */
@media (48rem < width <= 940px) {
  .mornings :global(table) { font-size: 0.8rem; }
  .mornings :global(:is(th, td):not(:first-child)) { padding-inline: 6px 0; }
}
