# untangle

Matches the lines of orders, delivery notes and invoices, and draws them as an SVG in three linked
columns. Each link carries its count, and is dashed if it's a guess. Unmatched units hang as labeled
stubs, in red where something is **billed but never arrived**. Documents that have nothing to do
with each other go in separate clusters, with the most urgent first.

    stet build                                # writes tmp/main
    tmp/main examples/lab.csv -o lab.svg      # open it in a browser
    tmp/main examples/lab.csv --text          # the same findings, as text

Give it any number of CSV files, or none to read standard input. Without `-o` it prints. It exits
with 0 whatever it finds, 1 for a mistake in the CSV, 2 for a wrong option or file, and 3 if the
output couldn't be written.

## The input
Write a row for each line of each document, in UTF-8:

    kind,document,item,quantity,order_ref,delivery_ref
    order,PO-1,gloves,10,,
    delivery,DN-1,gloves,6,PO-1,
    invoice,INV-1,gloves,10,PO-1,DN-1

| Column | What it holds |
|-|-|
| `kind` | `order`, `delivery` or `invoice` |
| `document` | The document's number. Case doesn't matter. |
| `item` | A code or a name, spelled the same on every document. Case matters. |
| `quantity` | A whole number of units |
| `order_ref`, `delivery_ref`, `invoice_ref` | Optional. What this line refers to, as in `PO-1`, `PO-1 line 2` or `PO-1; PO-2` |
| `line` | Optional. The line's number, which is otherwise its place in its document |
| `date` | Optional. The document's date, as in `2027-01-31`, on any of its rows |
| `description` | Optional. It's shown, and plays no part in matching. |

## How it matches
1. References come first. A link is solid if one line names the other, or if references tie both to
   the same third document, as when an invoice and a delivery note name one order.
2. A line that has references is never guessed to belong elsewhere. An invoice for one order isn't
   guessed to cover goods that came for another. What it can't find hangs as a stub.
3. The rest is inferred within each item. A guess prefers what suits the references on the other
   side, then dates in sequence, then an equal quantity, and then the oldest line.

A dashed link is a guess, so check it. When references are sparse, a shortfall may hang on a
different line for that item than the one at fault. A remark under a cluster points out references
that lead nowhere or contradict each other.

## What's proved, and what isn't
**Proved,** of the ledger that the picture and the report are made from (src/ledger.stet):
- Each line's linked and unmatched units add up exactly to its quantity. A delivery line adds up on
  both sides.
- No unit is matched twice: the links on one side of a line never carry more than it has.
- A link only joins lines for the same item, in neighboring columns.
- An invoice line's unmatched units, and no others, are classed as billed but never arrived.

**Checked on every link:** the proofs rely on the ledger testing each link that the matcher
proposes. One that had too many units or the wrong item would stop the program before any output.

**Only tested:** reading the CSV, which links are chosen, the priority of references, what's dashed,
the clusters, the ordering, and that the picture and the report show what the ledger holds. The
matcher is compared with slow models on generated papers, and test/audit.py adds up what the SVG
shows for over 20,000 lines. The ordering reduces crossings, but may not find the fewest.

Ten thousand lines take under a second. If they're all for one item, they take about ten.
