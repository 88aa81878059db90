# untangle

untangle is for a buyer whose supplier sends orders in several boxes, and bills pieces of several
orders on one invoice. You give it the lines of your orders, delivery notes and invoices as CSV. It
matches their quantities, and shows where something is **billed but never arrived**. If you give it
prices, it also says what to pay and what to hold on each invoice.

## An example
Say that you ordered 10 gloves at 4.00, that 12 came, and that the invoice bills 16 at 4.50. Save
this as gloves.csv, in the project's folder:

    kind,document,item,quantity,unit_price,order_ref,delivery_ref
    order,PO-1,gloves,10,4.00,,
    delivery,DN-1,gloves,12,,PO-1,
    invoice,INV-1,gloves,16,4.50,PO-1,DN-1

Build the program, which goes in tmp/main, and ask it what to pay:

    stet build
    tmp/main gloves.csv --pay

It prints this *statement*:

    1 invoice: billed 72.00, pay 40.00, hold 32.00

    INV-1: billed 72.00, pay 40.00, hold 32.00
      line 1, gloves: pay 40.00 for 10 on PO-1 line 1 (stated)
      line 1, gloves: hold 5.00 for 10 priced above PO-1 line 1
      line 1, gloves: hold 9.00 for 2 not ordered
      line 1, gloves: hold 18.00 for 4 never arrived
      INV-1 line 1 charges 4.50 each, but PO-1 line 1 says 4.00.

To see how the lines were matched, save the *picture* and open it in a browser:

    tmp/main gloves.csv -o gloves.svg

The orders, delivery notes and invoices stand in three columns. A *link* joins two lines and carries
its count. It's solid if your references state it, and dashed if it's a guess. Unmatched units hang
as labeled *stubs*, in red if they were billed but never arrived, and otherwise in amber. Documents
that have nothing to do with each other go in separate *clusters*, with the most urgent first.

With `--text`, it writes those links and stubs as a *report* in plain text. For a larger set of
papers to try, use examples/lab.csv.

## How far you can trust it
It's proved that each line's linked and unmatched units add up to its quantity, that no unit is
matched twice or to another item, and that stated links come before guesses. It's also proved that an
invoice's pay and hold add up to what it bills. One statement pays only for units that are linked
from an order through a delivery, pays for none twice, and pays none above its order's price.

Reading your CSV is only tested, and so is writing the picture, the report and the statement. So are
the choice of guesses, which order a billed unit came from, the remarks, and the guard against paying
again for what a paid invoice covered. It isn't proved that you never overpay from week to week.

[What's proved, and what isn't](#whats-proved-and-what-isnt) has the full lists.

## Limits
The papers don't always say enough, so look over the picture's stubs and remarks before you pay or
dispute a bill.

**In reading your papers:**
- A delivery row counts twice if it's pasted twice in one file, since like rows there are separate
  lines. It also counts twice if it's in two files, and only the later one numbers its lines.
- A new invoice with a paid one's number can be left out as paid, since the two are read as one.

**In matching:**
- A dashed link is a guess, so check it. When references are sparse, a shortfall may hang on a
  different line for that item than the one at fault.
- A guess can join documents that are months apart, with no remark.
- Where references allow several links, the matcher may not make the most links solid. It can miss a
  choice that would match everything, and leave stubs on papers that agree. An invoice line that may
  be short for that reason gets a remark. Amber stubs can arise in the same way, and get none.

**In the statement:**
- Free units on an order can make an honest invoice look like an overcharge, since prices play no
  part in which order line a billed unit comes from.
- Remarks on orders and delivery notes, such as a slip of case in an item, aren't in the statement.
  They're in the picture and the report.

**From week to week,** the [guard against paying twice](#paid-invoices) has to guess what each
payment was for:
- It can hold an honest invoice. If you knowingly paid for missing goods, a surplus or an overcharge,
  that may count against a later invoice for the item. With no order named by the line or its notes,
  that can be any order's. Give the paid line an `order_ref` that says what it was for.
- A paid line whose order isn't in the papers can hold later invoices that are matched by a guess.
- It can miss a repeat that only moves a paid line to other goods, at its price or more. That line
  then looks in order, and nothing is held until those goods are billed too.
- It can miss one in the same way while the paid line's own orders have delivered units that no
  invoice bills, since those are taken first.
- It trusts the orders that a paid line names, even if you paid it on another. What paid lines bill
  beyond those orders counts against other goods at any price, or against none if its references
  rule them out. So a dearer price, or a unit, can then be paid twice.
- It knows only the invoices that are in the papers and marked `yes`, and no part payments.

## Files and exit codes
Give it any number of CSV files, or none to read standard input. Without `-o` it prints. It exits
with 0 whatever it finds, 1 for a mistake in the CSV, 2 for a wrong option or file, and 3 if the
output couldn't be written.

`-o` replaces a file only if it's empty, or begins as this program's picture, report or statement
does. Any other file is left untouched, and it exits with 2.

## The input
Write a row for each line of each document, in UTF-8, under a heading that names these columns:

| Column | What it holds |
|-|-|
| `kind` | `order`, `delivery` or `invoice` |
| `document` | The document's number. Case doesn't matter. |
| `item` | A code or a name, spelled the same on every document. Case matters. |
| `quantity` | A whole number of units |
| `unit_price` | Optional. One unit's price, from 0 to 999999999.99, as in `4`, `4.5` or `4.50`. All are in one currency. It's ignored on delivery rows. |
| `paid` | Optional. `yes`, `no` or nothing, in any case. A `yes` on any row of an invoice means that you've paid all that it bills, and then none of its rows may say `no`. It's ignored on order and delivery rows. |
| `order_ref`, `delivery_ref`, `invoice_ref` | Optional. What this line refers to, as in `PO-1`, `PO-1 line 2` or `PO-1; PO-2` |
| `line` | Optional. The line's number, which is otherwise its place in its document |
| `date` | Optional. The document's date, as in `2027-01-31`, on any of its rows |
| `description` | Optional. It's shown, and plays no part in matching. |

In the three reference columns, `n/a`, `#n/a`, `na`, `none`, `-`, `–` and `—` mean no reference, in
any case. Only a whole entry counts, so `PO-1; n/a` names PO-1 alone, and `NA-7` is a reference.

Commas separate references too. But a reference cell is refused if it has a comma directly between a
digit and a run of exactly three digits, as in `1,234`, `PO-1,234` or `101,102`, since that could be
one number or two. Drop the comma, or use a semicolon. `101, 102`, `4101,4102` and `PO-1,PO-2` each
name two documents.

## How it matches
Orders are linked to invoices only through deliveries. Wherever age matters, undated lines count as
the newest, and lines of one date go in the order given.

1. References come first. A link is solid if one line names the other, or if references tie both to
   the same third document, as when an invoice and a delivery note name one order.
2. A line that has references is never guessed to belong elsewhere. An invoice that names one order
   isn't guessed to cover goods that came for another. What it can't find hangs as a stub.
   Nor does a guess take an order's units from an invoice that names that order and their delivery
   note. The guess hangs instead.
3. The rest is inferred within each item. A guess prefers what suits the references on the other
   side, then dates in sequence, and then an equal quantity. Beyond that it usually takes the oldest
   line, but where several lines compete, it may take a newer one that suits as well.

A remark under a cluster points out references that lead nowhere or contradict each other. A cluster
with remarks but no stub is headed "quantities agree, but read the remarks", in amber. It comes after
those with unmatched units, and before those headed "all quantities agree".

## What to pay
An invoice line bills its quantity times its price. Each billed unit is traced along the links:

- If it never arrived, or arrived but wasn't ordered, its price is held.
- Otherwise you pay the lower of the invoice line's price and its order line's, and hold any excess.
  One unit's low price never offsets another's high one.
- If its order line has no price, you pay the invoice's, and the row says `price not checked`.

`--pay` needs a price on every invoice row, and can't go with `--text`.

A pay row says `inferred` if any of its units passes between two lines that a dashed link joins. A
hold of 0.00 is left out. Each invoice ends with its remarks. The picture and the report have the
remark on each excess too. In the picture, an invoice whose lines all have prices ends with what
to pay and hold, in red if anything is held, unless it's paid.

### Paid invoices
The statement leaves out paid invoices, and its first line counts and adds up only those listed. A
second line says how many were left out, if any were:

    1 invoice: billed 18.00, pay 16.00, hold 2.00
    2 paid invoices left out

Paid invoices are matched like any others, so no link or stub changes, and nor does the report. In
the picture, one ends with `paid` in place of any pay and hold, whether or not it has prices.

**One exception guards against paying twice.** A new invoice, such as a duplicate, can take the units
that a paid one was paid for. So all that a paid line bills is counted against units that were
ordered and delivered, and any that it takes from unpaid invoices are held in full, in the picture
too:

      line 1, gloves: hold 40.00 for 10 on PO-1 line 1 that INV-1 line 1 may have paid for

A paid line's *own orders* are those it names, or else those its delivery notes name, or else any.
If it's short, bills a surplus or overcharges, all that it bills counts against these units, in turn:

1. Units that were delivered for its own orders, whichever note brought them, and whose order price
   is at least its own, or is missing.
2. The rest of the units that were delivered for its own orders.
3. Other units that its references allow. An order that's only a guess rules none out.

Within each step it takes as few as it can from unpaid invoices, from the newest invoice line and
order line first. Nothing of an item is held in this way unless one of its paid lines is short, bills
a surplus or overcharges. This guard has [limits](#limits).

### Whose units are whose
Where a delivery line has several links on a side, or a surplus, the links alone don't say which
order a billed unit came from. These rules do, each as far as the ones before it allow:

1. References between invoices and orders decide first. As many units as possible go between an
   invoice line and an order line where one names the other, and first where a reference joins one
   of them to the delivery line too. Then as few as possible go against a reference, so an invoice
   that names one order takes a surplus before another order's units.
2. The delivery line's ordered units are billed before its surplus.
3. The oldest invoice line is served first, from the oldest order line first.

None of these rules sends a unit over a dashed link against a reference, since a guess never
contradicts one.

## What's proved, and what isn't
The proofs run from the lines that were read to the findings that the picture, the report and the
statement are made from. They cover every run that finishes. Where a rule speaks of an invoice's or
a cluster's lines, gathering the right lines for each document is only tested.

To read the claims, start at `Findings.new` in src/findings.stet. See src/chains.stet for references,
src/payments.stet for the money, and src/statement.stet for the statement's first line.

**These rules about links are proved:**
- Each line's linked and unmatched units add up exactly to its quantity. A delivery line adds up on
  both sides.
- No unit is matched twice: the links on one side of a line never carry more than it has.
- A link only joins lines for the same item, in neighboring columns.
- A link is solid if it's stated, and is otherwise marked as a guess. It's stated if:
  - one of its two lines names the other, or
  - references tie both lines to the order or invoice on the delivery's other side, or
  - its units have no order line, and both lines name one order, even one that wasn't supplied.
- Stated links come first. A delivered unit that could have one is only guessed or left hanging when
  other stated links have used up the line at the far end. In the same way, a link where one line
  names the other comes before the other two kinds.
- No link goes against a line's references, unless the line at its other end names it.
- No guess links an invoice that names one order to goods that are linked to another. This doesn't
  cover an invoice that names no order, even if an order names it.
- The matcher never gives an invoice an order's units by a guess while another, which names that order
  and their delivery note, has units that references don't tie to an order of its own. That holds
  because it ends by withdrawing any such guess. That the other invoice has the order, on solid links
  and in the statement, is only tested.
- The findings have just the lines that were read, and just the links that the matcher chose.
- Each stub has the right count and kind, so an invoice line's unmatched units, and no others, are
  classed as billed but never arrived. The totals, and whether each line is classed as agreeing,
  follow from the stubs.
- Each document and each link is in exactly one cluster.
- A cluster is classed as "all quantities agree" exactly when it has no stub and no remark, and as
  "read the remarks" exactly when it has a remark and no stub. Finding the remarks is only tested.

**These rules about money are proved, within one statement or picture:**
- An invoice bills the sum of its lines' quantities times their prices, and its pay and hold add up
  exactly to that.
- You only pay for units that are linked from an order line for their item, through a delivery line.
  All invoices together never pay for more units than those links carry, so none is paid for twice.
- Each unit that you pay for is paid at the lower of the invoice's price and the order's, or at the
  invoice's if the order line has none.
- Every other billed unit is held in full, because it's in a red stub, is a delivery's surplus, or
  was counted toward a line for the same item on a paid invoice.
- So if an item has no paid line, every billed unit of it that's linked from an order line is paid.
- The statement lists each invoice that isn't paid once, and counts the others as left out. Its first
  line's amounts are exactly the sums of those listed.

**It isn't proved that you never overpay from one week to the next.** For an item that has a paid line,
nothing is proved about which of its units count toward that line. The proofs would hold if none
did, or if all did. The rule for it also has [limits](#limits).

**Other indexes, lookups and sums are checked as it runs,** such as those of the searches for links
and for whose units are whose. One that failed would stop the program before any output. That none
fails, and that the searches end, is only tested.

**These parts are only tested:**
- Reading the CSV into lines and documents, including that `n/a` changes nothing and `1,234` is
  refused.
- That `-o` replaces only an empty file or an earlier output. It looks just before it saves.
- Reading prices, writing amounts, and that prices never change a link or a stub.
- Reading `paid`, that it never changes a link, a stub or the report, and that a `no` changes nothing.
- Which units count toward a paid invoice. That's compared with a slow model on generated papers,
  and tried on generated weeks of paying.
- Whose units are whose, including that none goes over a dashed link against a reference, that
  no guess takes an order from an invoice that states it, and which pay rows say `inferred`. The
  whole statement is compared with a slow model on generated papers.
- The choice among stated links where references allow several, and which guesses are made, if any.
  The matcher is compared with slow models on generated papers.
- The remarks, including that each invoice line that's wrongly short has one.
- Which documents share a cluster, that no link leaves its cluster, the order of the clusters, and
  which heading a cluster with stubs gets.
- The ordering, which reduces crossings but may not find the fewest.
- That the picture and the report show the findings. test/audit.py reads back the SVG of over 20,000
  lines, with its counts, dashes, marks, headings and totals. src/report.tests adds up the report.
- That the statement and the picture show the payments. test/audit.py adds up large statements, and
  compares them with their pictures.

Each module's tests are beside it in src/. src/command/ has the tests of the whole command, with a
file for each subject.

## Timings
Ten thousand lines for hundreds of items take under a second, and for one item about five seconds.
Hundreds of dated lines for one item are slower if they have few references and their quantities
don't correspond. Ten thousand of those take from 15 seconds to a few minutes. Prices can
roughly double the time. Hundreds of paid lines that are short of one item add more: up to ten
seconds if the item has 5,000 lines, and about two minutes if it has 10,000. If most of its paid lines
overcharge too, and many have no references, allow 45 seconds and eight minutes.
