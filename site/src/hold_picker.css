/* Five choices need the whole width of a phone or a small tablet. */
@media (max-width: 70rem) {
  .choice-row { flex-wrap: wrap }
  .choice-row > span { flex-basis: 100%; margin-top: .4rem; font-weight: 600 }
  .choice { flex-direction: column; gap: 0; min-height: 2.9rem; padding-inline: 0; line-height: 1.2 }
  .choice span { font-size: .68rem; font-weight: 400 }
}
