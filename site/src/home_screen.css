.look-up {
  display: flex;
  flex-flow: row wrap;
  gap: 1rem 2rem;
  align-items: center;
  justify-content: space-between;
  padding: 1.5rem;
  border-radius: var(--radius);
  background: var(--selected);
}
.entry { display: grid; flex: 0 1 21rem; grid-template-columns: 1fr auto; gap: .5rem; align-items: start }
.entry input, .entry button { width: 100%; height: 2.9rem; font-size: 1.1rem }

.list div > a { color: inherit; font-weight: 600; text-decoration: none }
.list div > a:hover { text-decoration: underline }
