.balance { display: grid; gap: 0.4rem; font-variant-numeric: tabular-nums }
.balance > div { display: grid; grid-template-columns: minmax(0, 1fr) 8.25rem minmax(0, 1fr); gap: 0.15rem 0.75rem }
.balance > div > span { display: flex; align-items: center; gap: 0.4rem; white-space: nowrap }
.available { flex-direction: row-reverse }
i { flex: none; height: 1.1rem; border-radius: 2px; background: var(--tone) }

/* The longest bar stops at this padding, which has room for a figure of seven digits. */
.class > .dig { padding-inline-start: 10ch }
.class > .fill { padding-inline-end: 10ch }

/* On a phone, each class's name goes above its bars, so that they keep some length. */
@media (max-width: 32rem) {
  .balance { gap: 0.75rem }
  .balance > div { grid-template-columns: repeat(2, minmax(0, 1fr)) }
  .balance > div > :nth-child(2) { order: -1; grid-column: 1 / -1; justify-content: center }
}
