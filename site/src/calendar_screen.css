.month { display: grid; gap: 0.35rem; padding: 0; list-style: none }
.month a {
  display: grid; grid-template-columns: 4.75rem minmax(4.5rem, 1fr) auto; align-items: center; gap: 0.35rem 0.75rem;
  height: 100%; padding: 0.5rem 0.6rem; border: 1px solid var(--border); border-radius: var(--radius);
  color: inherit; text-decoration: none;
}
.month a:hover { border-color: var(--ring) }
.month a[aria-current] { border-color: var(--primary); box-shadow: 0 0 0 1px var(--primary) }
.booked a { background: var(--muted) }
.own a { background: var(--selected) }
.past a { border-style: dashed; background: none; color: var(--muted-foreground) }
.past :global(.glass) { filter: saturate(0.3) }

.date { display: flex; align-items: center; justify-content: space-between; color: var(--muted-foreground); font-size: 0.9em }
.date b { color: var(--foreground) }
.who { overflow: hidden; font-size: 0.9em; font-weight: 500; text-overflow: ellipsis; white-space: nowrap }
.no-crew { grid-column: 1; justify-self: start }
.offer { color: var(--primary-text); font-size: 0.9em }
.month :global(.chips) { gap: 0.15rem; font-size: 0.78em }
.mine { container-type: inline-size }

/* With room for a week across, the list of days becomes a calendar. */
@media (width >= 60rem) {
  .month { grid-template-columns: repeat(7, minmax(0, 1fr)) }
  .month > :first-child { grid-column-start: var(--first-column) }
  .month a { grid-template-columns: minmax(0, 1fr); align-content: start; min-height: 6.5rem }
}

@media (width < 60rem) {
  .past:not(.booked) { display: none }
  .month :global(.chips) { justify-content: end; max-width: 9rem }
}
