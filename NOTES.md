# Notes

## Rules that must always hold
1. Each line's linked and unmatched units add up exactly to its quantity. A delivery line adds up on
   each side: once against the orders, and once against the invoices.
2. No unit is matched twice, so I never see one delivery excuse two bills.
3. Lines for different items are never joined.
4. What my papers state comes first. A guess is always dashed, and never displaces or contradicts a
   reference. So it never takes an order's units from an invoice that names both that order and
   their delivery note.
5. Every document is drawn once, and no link leaves its cluster.
6. The picture shows every link and every unmatched unit, with the right count.
7. Writing "n/a", or another of README.md's words for no reference, in an empty reference cell never
   changes the picture, the report or the statement.
8. A cluster is headed "all quantities agree" exactly when it has no stub and no remark.
9. On every invoice, pay and hold add up exactly to what's billed.
10. I never pay for a unit that wasn't both ordered and delivered, never pay for one twice, and
    never pay above its order's price. That holds within one statement, and from week to week within
    README.md's limits. Units that count toward a paid line are never paid again, and units are held
    in that way only for a paid line of the same item.
11. Neither a price nor marking an invoice paid ever changes a link or a stub. A `paid` column with
    no `yes` changes nothing in the picture, the report or the statement.
12. The statement's first line adds up exactly the invoices that it lists.
13. Saving never destroys a file that doesn't begin as this program's output does.

## Other rules

### Files
- It refuses to read one file twice.
- A document may go on in another file. But a row with no line number is refused if an earlier file
  has the same document, item and quantity.
- `-o` knows its own output by the whole first line, and a picture by its title too. So it won't
  replace another program's SVG, or a file that it can't read. `-o /dev/stdout >> log` counts as
  saving to log.

### Rows and cells
- Cells may be separated by commas, semicolons, tabs or bars. Extra spaces in a cell don't matter,
  and invisible characters are dropped. Columns that aren't known are ignored, with a warning.
- A row is skipped as blank if its reference cells name nothing and its other cells are empty.
- A quantity is from 0 to 999,999,999,999, so there are no returns or credit notes. It may end in
  `.0` or `.00`. `12.000` and `1,200` are refused, since they mean different things in different
  countries.
- A price needs a digit on each side of its point, so `.50` and `4.` are refused. So is `n/a`.
- A document can't repeat a line number, have two dates, or refer to one of its own kind.
- Documents of different kinds may have one number. The report, the statement and the remarks then
  give the kind.

### References
- A document whose number has a comma or a semicolon can't be named. One whose number is a word for
  no reference can only be named with a line: `NA line 1`.
- The digits of any script count when a reference such as `1,234` is refused.

### Links and their remarks
- Rule 4 also protects an invoice that the order or the delivery note names. An invoice that has all
  its units from orders that it names, or that name it, has lost nothing.
- If one line names another, they may be linked even if the other names something else. An invoice
  line that names a delivery note is matched with it even if the two name different orders, since
  the goods did arrive. A remark points out either case.
- An invoice that an order names may still be guessed to bill another order, since it could be a
  combined invoice. A remark points it out if the order that names it isn't billed in full.
- Some true shortfalls get the remark that they may come from the choice of links.
- Items that differ only in case get a remark.
- Dates are in sequence unless a delivery is dated more than 14 days before its order, or an invoice
  more than 14 days before its delivery.
- An equal quantity doesn't sway a guess between two dated lines that are more than 200 places
  apart, when their item's lines are put in order of date.

### Clusters and the picture
- A reference puts two documents in one cluster even when no units link them.
- Lines may be reordered within their document to reduce crossings. Each keeps its number.
- The same input always gives the same picture.
- An invoice's payment is red only if money is held, so not for missing goods that are free. `paid`
  is never red, though the picture shows that invoice's stubs and remarks.

### The statement
- A pay row of 0.00 is listed. A line for no units has no rows.
- Goods that were ordered and did arrive are paid on the order that they came for, even if the
  invoice line names another. The remark "bills units … that are counted toward another order" is on
  the same invoice as in the report, which needn't be the one that's paid on the other order.
- Units that a paid invoice may have paid for have no pay row, and their line keeps any remark on
  its price. They still count toward whether the pay row for the rest of their order says `inferred`.

### Paid lines
- A paid line's delivery notes are those that it names, or whose row for its item names it. A link
  alone doesn't count. The orders on their rows for its item are its own, or if there are none,
  those on the other rows that it names. An order that names the line isn't thereby its own.
- A paid line that isn't short, bills no surplus and doesn't overcharge keeps its units, unless it
  can leave them to another paid line and take others that its references allow. It then prefers
  its own orders and its price too. A paid line with no price never overcharges.
- Where paid lines compete, as many of their units as possible are counted. Then as many as possible
  go to their own orders, and then at their prices.
