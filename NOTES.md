# Notes

## Open questions
- **May a line whose reference can't be met be matched elsewhere?** SPEC.md only says that stated
  references take priority. Here it may not, and its units hang as a stub. Otherwise a second
  invoice for one order could be covered by goods that came for another, and look fine.
- **How does a delivery line add up?** It has two sides, so it adds up twice: once against the
  orders, and once against the invoices.
- **Are there returns, credit notes or fractions?** SPEC.md counts units, so a quantity that is
  negative or fractional is refused.

## Rules that must always hold
1. Each line's linked and unmatched units add up exactly to its quantity.
2. No unit is matched twice, so I never see one delivery excuse two bills.
3. Lines for different items are never joined.
4. What my papers state comes first. A guess never displaces or contradicts a reference, and a
   guess is always dashed.
5. Every document is drawn once, and no link leaves its cluster.
6. The picture shows every link and every unmatched unit, with the right count.
