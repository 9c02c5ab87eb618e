.figure {
  margin: 1.5rem 0 0;
  padding: 18px 30px 26px;
  border-radius: 18px;
  background: var(--sheet);
  box-shadow: 0 0 0 1px var(--rule), 0 14px 34px -22px #3b2c1455;
  font-variant-numeric: tabular-nums;
}

.bar { display: flex; flex-wrap: wrap; gap: 8px 14px; align-items: start; justify-content: space-between }
.legend { display: flex; flex-wrap: wrap; gap: 0 14px; margin: -4px 0 6px; padding: 0; color: var(--soft-ink); font-size: 0.75rem }
.legend:empty { display: none }
.legend > :global(li) { display: flex; gap: 5px; align-items: center; margin: 0 }
.legend i { width: 3px; height: 10px; background: var(--soft-ink) }
.tallies { flex: 1 1 20rem }
.container { position: relative; display: flex; gap: 6px; align-items: center; color: var(--soft-ink); font-size: 0.82rem }
.replay { min-width: 9rem }

@media (max-width: 640px) {
  .figure { padding: 12px 12px 16px }
}
