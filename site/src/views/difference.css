.difference {
  padding: 0.05rem 0.45rem;
  border-radius: 1rem;
  background: var(--gain-tint);
  color: var(--gain);
  font-size: 0.8rem;
  font-weight: 650;
  font-variant-numeric: tabular-nums;
  white-space: nowrap;
}

.difference.loss { background: var(--loss-tint); color: var(--loss) }
