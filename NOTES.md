# Notes

## Open questions
- Your rule for paid lines leaves rule 10 with gaps from one week to the next, which README.md lists
  as its limits. They can cost money for good once you've paid invoices for more of an order than it
  has. Say that a note brings one unit each for orders at 5.00, 4.00 and 3.00. An invoice for 2 at
  4.00 names the second order, and you pay it, partly on the first. An invoice for the first is then
  paid its 5.00, which makes 13.00 on orders of 12.00. Should a paid line prefer units at its price
  outside its own orders too? For now it doesn't, as you asked.

## Rules that must always hold
1. Each line's linked and unmatched units add up exactly to its quantity. A delivery line adds up on
   each side: once against the orders, and once against the invoices.
2. No unit is matched twice, so I never see one delivery excuse two bills.
3. Lines for different items are never joined.
4. What my papers state comes first. A guess never displaces or contradicts a reference, and a
   guess is always dashed.
5. Every document is drawn once, and no link leaves its cluster.
6. The picture shows every link and every unmatched unit, with the right count.
7. Writing "n/a", or another of README.md's words for no reference, in an empty reference cell never
   changes the picture, the report or the statement.
8. A cluster is headed "all quantities agree" exactly when it has no stub and no remark.
9. On every invoice, pay and hold add up exactly to what's billed.
10. I never pay for a unit that wasn't both ordered and delivered, never pay for one twice, and
    never pay above its order's price.
11. Prices never change a link or a stub.
12. The statement's first line adds up exactly the invoices that it lists.
13. Papers with no `yes` under `paid` give the same statement, report and picture as they would
    without that column.
14. Marking an invoice paid never changes a link or a stub.
15. Saving never destroys a file that doesn't begin as this program's output does.
16. Units that count toward a paid line are never paid again, and units are held in that way only
    for a paid line of the same item.
17. A guess never takes an order's units from an invoice that names both that order and their
    delivery note.

## Other rules
- A line whose reference can't be met hangs as a stub, and isn't matched elsewhere.
- Where references allow several stated links, the choice needn't make the most links solid.
- Rule 17 also protects an invoice that the order or the delivery note names. An invoice that has all
  its units from orders that it names, or that name it, has lost nothing.
- A red stub that may come from the choice of links gets a remark, and that's enough. Some true
  shortfalls get it too. Amber stubs need none, so long as README.md says so.
- An invoice that an order names may still be guessed to bill another order, since it could be a
  combined invoice. A remark points it out if the order that names it isn't billed in full.
- An invoice line that names a delivery note is matched with it even if the two name different
  orders, since the goods did arrive. A remark points it out.
- If one line names another, they may be linked even if the other names something else. A remark
  points it out.
- A link where one line names the other comes before one that's stated through a third document.
- Orders are linked to invoices only through deliveries. A reference still puts two documents in
  one cluster when no units link them.
- Dates are in sequence unless a delivery is dated more than 14 days before its order, or an invoice
  more than 14 days before its delivery. Undated documents count as the newest, in the order given.
- An equal quantity doesn't sway a guess between two dated lines that are more than 200 places
  apart, when their item's lines are put in order of date.
- Lines may be reordered within their document to reduce crossings. Each keeps its number.
- The same input always gives the same picture.
- A quantity is from 0 to 999,999,999,999, and may end in `.0` or `.00`. `12.000` and `1,200` are
  refused, since they mean different things in different countries.
- Negative and fractional quantities are refused, so there are no returns or credit notes.
- A document can't repeat a line number, have two dates, or refer to one of its own kind.
- Commas and semicolons separate references, so a document whose number has one can't be named.
- The digits of any script count when a reference such as `1,234` is refused.
- A document whose number is a word for no reference can only be named with a line: `NA line 1`.
- A row is skipped as blank if its reference cells name nothing and its other cells are empty.
- Cells may be separated by commas, semicolons, tabs or bars. Extra spaces in a cell don't matter,
  and invisible characters are dropped. Columns that aren't known are ignored, with a warning.
- Documents of different kinds may have one number. The report and the remarks then give the kind.
- Items that differ only in case get a remark, but aren't joined.
- A document may go on in another file. But a row with no line number is refused if an earlier file
  has the same document, item and quantity. Within one file, like rows are separate lines.
- It refuses to read one file twice.
- `-o` knows its own output by the whole first line, and a picture by its title too. So it won't
  replace another program's SVG, or a file that it can't read. `-o /dev/stdout >> log` counts as
  saving to log.
- A price needs a digit on each side of its point, so `.50` and `4.` are refused. So is `n/a`.
- A pay row of 0.00 is listed. A line for no units has no rows, but `--pay` still needs its price.
- An invoice's payment is red only if money is held, so not for missing goods that are free.
- Goods that were ordered and did arrive are paid on the order that they came for, even if the
  invoice line names another. It takes its delivery's surplus first, which is held as not ordered.
- The remark "bills units … that are counted toward another order" stays where the report puts it,
  even if it's another invoice that's paid on the other order, since each pay row names its order.
- A paid invoice keeps its stubs and remarks in the picture, and its `paid` is never red.
- Units that a paid invoice may have paid for have no pay row, and their line keeps any remark on
  its price. They still count toward whether the pay row for the rest of their order says `inferred`.
- If I knowingly pay for missing goods on a line with no references, as many units of a later
  invoice for that item are held, until I give the paid line an `order_ref` that rules them out.
- A paid line's delivery notes are those that it names, or whose row for its item names it. A link
  alone doesn't count. The orders on their rows for its item are its own, or if there are none,
  those on the other rows that it names. An order that names the line isn't thereby its own.
- A paid line that isn't short, bills no surplus and doesn't overcharge keeps its units, unless it
  can leave them to another paid line and take others that its references allow. It then prefers
  its own orders and its price too. A paid line with no price never overcharges.
- Where paid lines compete, as many of their units as possible are counted. Then as many as possible
  go to their own orders, and then at their prices.
