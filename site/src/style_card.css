.style-card { display: flex; flex-direction: column; gap: .4rem }
.style-card > * { margin-block: 0 }
.is-lasts_as_well { border-color: var(--success-mark) }
header { display: flex; gap: .5rem; align-items: start; justify-content: space-between }
h3 { flex: 0 1 auto; font-size: 1.1rem; overflow-wrap: anywhere }
.badge { flex: none }

.style-card > .bars {
  display: grid;
  grid-template-columns: repeat(8, 1fr);
  gap: .5rem;
  min-height: 7.1rem;
  margin-top: auto;
  padding-top: .6rem;
  background: repeating-linear-gradient(to top, var(--border) 0 1px, transparent 1px 1rem) 0 .6rem / 100% 5rem no-repeat;
  print-color-adjust: exact;
}
.bars a { display: grid; grid-template: 5rem 1.5rem / 1fr 1fr; column-gap: 1px; align-items: end; text-decoration: none }
.bars a:hover { filter: brightness(1.1) }
.bar { border-radius: 4px 4px 0 0; background: var(--braider); color: var(--on-braider); font-size: .7rem; font-weight: 600; line-height: 1rem; text-align: center }
.result { grid-column: span 2; display: grid; place-items: center; align-self: center }
.held_as_well .result { color: var(--success) }
.fell_short .result { color: var(--destructive) }
