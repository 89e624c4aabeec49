.outcome {
  display: flex;
  flex-wrap: wrap;
  gap: 1rem 2rem;
  align-items: center;
  justify-content: space-between;
  margin-bottom: 2rem;
  padding: 1.25rem 1.5rem;
  border-radius: var(--radius);
  background: var(--secondary);
}
.is-held_as_well { background: var(--success-soft) }
.is-fell_short { background: var(--destructive-soft) }

dl { display: flex; gap: 2rem; margin: 0 }
dl > div { display: block }
dt { font-size: .85rem; color: var(--muted-foreground) }
dd { display: flex; gap: .5rem; align-items: center; margin: .3rem 0 0 }
.score { font-size: 1.3rem }
