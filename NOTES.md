# Notes

## Open questions
- **May a line whose reference can't be met be matched elsewhere?** SPEC.md only says that stated
  references take priority. Here it may not, and its units hang as a stub. Otherwise a second
  invoice for one order could be covered by goods that came for another, and look fine.
- **Where references allow several stated links, must the choice make the most links solid?** Here
  it needn't. Say that invoice I names order A and notes D and E, D names A, and invoice J names A.
  I takes D, and J is guessed onto E, though I on E and J on D would all be solid. Trading one
  stated link for another like that raised false alarms on honest papers. And if two invoices name
  the same delivered units, the one that loses doesn't state which order they came for.
- **Is a false "billed, never arrived" bearable if it comes with a remark?** The matcher chooses one
  side at a time, and puts stated links first. On honest papers of about 15 lines for one item, with
  combined lines and half the references, about 1% get one, or 7% if references also point forward.
  Ruling it out needs a search of all three columns at once, and may cost a stated link. The remark
  errs toward doubt: a true shortfall gets it too, if unbilled units could be for that invoice by
  the delivery and invoice lines' own references.
- **If an order names an invoice, may that invoice still be guessed to bill another order?** Here it
  may, since it could be a combined invoice. So if the order's goods never came, others can cover
  the bill, and only a dashed link and a remark show it. Forbidding it would raise false alarms.
- **Should `n/a` or `-` in a reference cell mean no reference?** Here it names a document that
  wasn't supplied, with a remark. So the line hangs, or is tied to another line that says the same.
- **How does a delivery line add up?** It has two sides, so it adds up twice: once against the
  orders, and once against the invoices.
- **Are there returns, credit notes or fractions?** SPEC.md counts units, so a quantity that is
  negative or fractional is refused.

## Rules that must always hold
1. Each line's linked and unmatched units add up exactly to its quantity.
2. No unit is matched twice, so I never see one delivery excuse two bills.
3. Lines for different items are never joined.
4. What my papers state comes first. A guess never displaces or contradicts a reference, and a
   guess is always dashed.
5. Every document is drawn once, and no link leaves its cluster.
6. The picture shows every link and every unmatched unit, with the right count.

## Other rules
- An invoice line that names a delivery note is matched with it even if the two name different
  orders, since the goods did arrive. A remark points it out, but the heading may say that all
  quantities agree.
- If one line names another, they may be linked even if the other names something else. A remark
  points it out.
- A link where one line names the other comes before one that's stated through a third document.
- Orders are linked to invoices only through deliveries. A reference still puts two documents in
  one cluster when no units link them.
- Dates are in sequence unless a delivery is dated more than 14 days before its order, or an invoice
  more than 14 days before its delivery. Undated documents count as the newest, in the order given.
- An equal quantity doesn't sway a guess between two dated lines that are more than 200 places
  apart, when their item's lines are put in order of date.
- Lines may be reordered within their document to reduce crossings. Each keeps its number.
- The same input always gives the same picture.
- A quantity is from 0 to 999,999,999,999, and may end in `.0` or `.00`. `12.000` and `1,200` are
  refused, since they mean different things in different countries.
- A document can't repeat a line number, have two dates, or refer to one of its own kind.
- Commas and semicolons separate references, so a document whose number has one can't be named.
- Cells may be separated by commas, semicolons, tabs or bars. Extra spaces in a cell don't matter,
  and invisible characters are dropped. Columns that aren't known are ignored, with a warning.
- Documents of different kinds may have one number. The report and the remarks then give the kind.
- Items that differ only in case get a remark, but aren't joined.
- A document may go on in another file. But a row with no line number is refused if an earlier file
  has the same document, item and quantity. Within one file, like rows are separate lines.
- It refuses to read one file twice, or to save over any file that has the columns of papers.
