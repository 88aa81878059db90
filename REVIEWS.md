# Reviews

## 2027-01-08, at 4d01c4f
There are three bugs. In each, a buyer who runs `--pay` every week, pays just what it says and marks
the invoice paid ends up overpaying, with no warning in the statement. That breaks rule 10 of
NOTES.md: "I never pay for a unit that wasn't both ordered and delivered, never pay for one twice,
and never pay above its order's price." The program does follow the steps under "Paid invoices" in
README.md, so those steps and rule 10 disagree.

### What I tried
- 10,000 generated histories, adding one document at a time, and marking an invoice paid once the
  statement held nothing on it. In 240 she overpaid: 201 paid for more units than were ordered, 2 for
  more than arrived, and 37 more money than the orders' prices allow. The bugs came from these and
  from cases made by hand.
- 4,000 sets of generated papers, with conflicting references, the largest quantities and prices,
  and dates from year 1 to 9999. None panicked. Each statement added up and agreed with its picture,
  each picture was valid XML, and `paid` never changed the report.
- 20,000 sets of honest papers. In 101, money was held: see 4 under "For the owner to decide".
- A file given twice, copied, joined to itself, cut off in a row, reached by a link or saved over,
  and the output piped back in. Each was refused, as were repeated columns. Tabs, CRLF, a byte order
  mark, markup, control characters and look-alike numbers did no harm. I looked at one picture.
- Large papers. Three documents of 30,000 lines took 2 s. A year of invoices that name 100 orders on
  every line took up to 20 s, and one delivery line for 3,000 orders and invoices took 39 s.

### Bug 1. A duplicate of a paid invoice is paid, if other goods are waiting for their bill

    kind,document,item,quantity,unit_price,order_ref,delivery_ref,paid
    order,PO-1,gloves,10,4,,,
    delivery,DN-1,gloves,10,,PO-1,,
    invoice,INV-1,gloves,10,4,PO-1,,yes
    invoice,INV-2,gloves,10,4,PO-1,DN-1,
    order,PO-2,gloves,10,4,,,
    delivery,DN-2,gloves,10,,,,

**Right:** hold INV-2's 40.00. Both invoices name PO-1, which is for 10, and the statement for the
first three rows said to pay INV-1 for those 10. Without the last row, INV-2 is held.

**It did:** `--pay` gives this, and the picture says the same. If she pays it, a third invoice for
PO-2 and DN-2 is also paid in full. That makes 120.00 for 30 gloves, when 20 were ordered and came.

    INV-2: billed 40.00, pay 40.00, hold 0.00
      line 1, gloves: pay 40.00 for 10 on PO-1 line 1 (stated)

### Bug 2. An order that's shipped twice is paid twice

    kind,document,item,quantity,unit_price,order_ref,delivery_ref,paid
    order,PO-1,gloves,10,4,,,
    delivery,DN-1,gloves,10,,,,
    invoice,INV-1,gloves,10,4,PO-1,DN-1,yes
    delivery,DN-2,gloves,10,,PO-1,,
    invoice,INV-2,gloves,10,4,PO-1,DN-2,

**Right:** hold INV-2's 40.00. Only 10 gloves were ever ordered, and the statement for the first
three rows said to pay INV-1 "for 10 on PO-1 line 1 (stated)". With no `yes`, it pays 40.00 in all.

**It did:** `--pay` gives this, so she pays 80.00 for 20. It does the same when both delivery notes
name PO-1, if the sheet has no dates and its newest rows are at the top.

    INV-2: billed 40.00, pay 40.00, hold 0.00
      line 1, gloves: pay 40.00 for 10 on PO-1 line 1 (stated)

### Bug 3. The dearer order's price is paid twice, and the overcharge is never held

    kind,document,item,quantity,unit_price,order_ref,delivery_ref,paid
    order,PO-1,gloves,10,5,,,
    order,PO-2,gloves,10,4,,,
    delivery,DN-1,gloves,20,,PO-1;PO-2,,
    invoice,INV-1,gloves,10,5,,DN-1,yes
    invoice,INV-2,gloves,10,5,PO-1,DN-1,

**Right:** pay at most 40.00 more. The two orders come to 90.00, and the statement for the first four
rows said to pay INV-1 "50.00 for 10 on PO-1 line 1 (stated)". With no `yes`, it pays 90.00 in all.

**It did:** `--pay` gives this, so she pays 100.00. Only the report and the picture remark on the
price, and they now blame the paid invoice.

    INV-2: billed 50.00, pay 50.00, hold 0.00
      line 1, gloves: pay 50.00 for 10 on PO-1 line 1 (stated)

### For the owner to decide
README.md or NOTES.md allows each of these, but each could cost you money or start a dispute.

1. **A part payment can't be recorded.** An invoice bills 10 at 4.00, and 6 came, so you pay 24.00.
   Leave it unmarked, and next week's statement says to pay 24.00 again. Mark it paid, and the other
   16.00 never comes due when the 4 arrive.
2. **Goods that you paid for in advance are paid for again** if they come on another delivery note
   (the second question in NOTES.md). You pay 56.00 on an order of 40.00, with no remark.
3. **A new invoice with a paid one's number vanishes.** If invoice 1001 for gloves is paid, and another
   1001 bills toner, the statement says "0 invoices". It's refused only if, say, their dates differ or
   the new row says `no`.
4. **An honest invoice can be held as "not ordered", with no remark.** Amber stubs that come from the
   choice of links were allowed before they held any money. PO-1 is for 40, and PO-3 for 10. DN-2
   brings 30, and DN-3 brings 20 and names PO-1. INV-1 bills 20 and names both orders. INV-3 bills 30
   and names PO-1 and both notes. All could match, but 10 of INV-3's are held. That happened in 62 of
   the honest sets. The other 39 were held as "never arrived", and did get their remark.
5. **A warning on an order isn't in the statement.** PO-1, for 10 at 4.00, names INV-1 and never came.
   PO-2, for 10 at 5.00, did. INV-1 bills 10 at 5.00, and is paid in full on PO-2 as `inferred`. The
   remark that PO-1 names it is only in the report and the picture.
6. **A delivery row that's pasted twice in one file counts twice.** If 5 came and 10 are billed, you
   pay for 10, with no remark.
7. **A paid shortfall is held against another order's honest invoice** (the first question in
   NOTES.md). A paid invoice with no references is 4 short, so 4 are held on a later one that names
   its own order and delivery note. The row does say why.

## 2027-01-08, a second review, at 6d41b41
There are three more bugs, numbered on from those above, which are still there. None of the new ones
needs a paid invoice. I looked mostly at the choice of links, the crossings and the guard on `-o`.

### What I tried
- 160,000 sets of generated papers, each with and without one more line that has no references. In
  258, that line left fewer units on solid links. NOTES.md allows some of those, but not bug 4.
- 30,000 of those sets were honest, and their orders and delivery notes could name later documents.
  Every false red stub had its remark. With distinct dates, the order of the rows changed no link
  and no payment.
- 20,000 sets with no references, against "then the oldest line". 443 broke it: see bug 6.
- 2,000 small pictures, against every possible ordering. All but 3 had the fewest crossings, and
  those had one more. Hebrew, very long references and the largest amounts fit in a browser.
- `-o` over nine kinds of sheet, standard input beside a file, and a document in two files.
- 10,000 lines for one item in ten ways, such as half dated, all on one date, on one standing order,
  and with huge quantities. Each took under 7 s. Nothing that I tried panicked.

### Bug 4. A guess pushes an invoice off the order that it names

    kind,document,item,quantity,unit_price,order_ref,delivery_ref,invoice_ref
    order,PO-1,gloves,10,4,,DN-1,INV-1
    order,PO-2,gloves,10,5,,,
    delivery,DN-1,gloves,20,,,,
    invoice,INV-2,gloves,10,5,PO-2,DN-1,
    invoice,INV-3,gloves,10,5,,,

**Right:** pay INV-2's 50.00 on PO-2, with a solid link from PO-2 to DN-1, as happens without the
last row. INV-2 names both, and INV-3 names nothing. SPEC.md puts stated references first, and rule 4
of NOTES.md says "A guess never displaces or contradicts a reference".

**It did:** PO-2's link turns dashed and its units go to INV-3. The honest INV-2 is moved to PO-1, and
gets remarks that it overcharges and bills another order's units.

    INV-2: billed 50.00, pay 40.00, hold 10.00
      line 1, gloves: pay 40.00 for 10 on PO-1 line 1 (stated)
      line 1, gloves: hold 10.00 for 10 priced above PO-1 line 1

    INV-3: billed 50.00, pay 50.00, hold 0.00
      line 1, gloves: pay 50.00 for 10 on PO-2 line 1 (inferred)

If INV-2 was paid and marked before INV-3 came, INV-3 is still paid in full, with no remark in the
statement. She then pays for PO-2 twice: 100.00 on orders of 90.00.

A guess can also displace a reference when only invoices have any:

    kind,document,item,quantity,unit_price,order_ref,delivery_ref
    order,PO-1,gloves,10,4,,
    delivery,DN-1,gloves,6,,,
    invoice,INV-1,gloves,6,4,,DN-1
    invoice,INV-2,gloves,6,4,PO-1,DN-1
    delivery,DN-2,gloves,10,,,

Without the last row, PO-1 has a solid link to DN-1, and 24.00 is paid. With it, all of PO-1 is
guessed to DN-2, DN-1's 6 are "not ordered", and nothing is paid, with no remark. This case is less
clear, since both invoices name DN-1, and NOTES.md leaves the choice among stated links open.

### Bug 5. `-o` saves over a sheet of papers whose heading it can't read
Put this in a.csv, and any good papers in b.csv. Run `tmp/main -o a.csv b.csv`, which is what
`tmp/main -o *.csv` becomes when you forget the picture's name.

    kind,document,item,quantity,note,note
    order,PO-1,gloves,10,a,b

**Right:** refuse, and exit with 2. NOTES.md says that it refuses "to save over any file that has
the columns of papers".

**It did:** a.csv is replaced by the SVG, with no message and exit code 0. A sheet is lost in the
same way if it has a title, a `sep=,` line or a row of empty cells above its heading, has an inch mark
in its heading, ends its lines with CR alone, or is UTF-16. Each of these is refused as input.

### Bug 6. A guess passes over the oldest line

    kind,document,date,item,quantity,unit_price,order_ref
    order,PO-1,,gloves,4,4,
    order,PO-2,,gloves,26,5,
    delivery,DN-1,2026-03-02,gloves,4,,PO-1
    delivery,DN-2,2026-03-09,gloves,20,,PO-2
    delivery,DN-3,2026-03-16,gloves,6,,PO-2
    invoice,INV-1,2026-03-23,gloves,6,5,
    invoice,INV-2,2026-03-30,gloves,6,5,

**Right:** INV-1 takes DN-3, for its equal quantity. INV-2 takes DN-1's 4 and 2 of DN-2's, so 4.00 is
held as priced above PO-1. README.md says that a guess prefers "an equal quantity, and then the oldest
line", and INV-2 does get those units if DN-3 and INV-1 are left out.

**It did:** INV-2 takes all 6 from DN-2, and is paid in full. The older DN-1 hangs as "4 not billed",
in a cluster apart from both invoices. The link is dashed, so this is the least of the three.

### More for the owner to decide
README.md or NOTES.md allows each of these too.

8. **Free units can make an honest invoice look like an overcharge.** PO-1 has 10 gloves at 4.00, and
   then 2 at 0.00. All 12 come on one delivery line. The invoice has the same two lines, with the free
   one first. It's told that it overcharges, and 8.00 is held, on rows that say `stated`.
9. **A delivery that's in two files counts twice if only the later file numbers its lines,** as 10,
   20 and so on. If 5 came and 10 are billed, you pay for 10, with no remark. The same two files are
   refused in the other order.
10. **A new year's sheet can hold honest invoices all year.** January's paid invoice names last year's
    order, which isn't in the sheet. November's invoice names its own order, but its delivery note
    names none. It's held in full as one that January's "may have paid for", though its cluster is
    headed "all quantities agree".
11. **A much later order excuses a surplus.** In January 10 are ordered, and 15 come on a note with
    no references and are billed. Add an order dated November, and the other 5 are paid on it as
    `inferred`, with no remark on the dates.
12. **A slip of case on a delivery note accuses the supplier.** If the order and invoice say `Gloves`
    and an unreferenced note says `gloves`, the bill is held as "never arrived". The remark is under
    the note's own cluster, and isn't in the red one or in the statement.
