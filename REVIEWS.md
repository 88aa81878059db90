# Reviews

## 2027-01-08, at 4d01c4f
There are three bugs. In each, a buyer who runs `--pay` every week, pays just what it says and marks
the invoice paid ends up overpaying, with no warning in the statement. That breaks rule 10 of
NOTES.md: "I never pay for a unit that wasn't both ordered and delivered, never pay for one twice,
and never pay above its order's price." The program does follow the steps under "Paid invoices" in
README.md, so those steps and rule 10 disagree.

### What I tried
- 10,000 generated histories, adding one document at a time, and marking an invoice paid once the
  statement held nothing on it. In 240 she overpaid: 201 paid for more units than were ordered, 2 for
  more than arrived, and 37 more money than the orders' prices allow. The bugs came from these and
  from cases made by hand.
- 4,000 sets of generated papers, with conflicting references, the largest quantities and prices,
  and dates from year 1 to 9999. None panicked. Each statement added up and agreed with its picture,
  each picture was valid XML, and `paid` never changed the report.
- 20,000 sets of honest papers. In 101, money was held: see 4 under "For the owner to decide".
- A file given twice, copied, joined to itself, cut off in a row, reached by a link or saved over,
  and the output piped back in. Each was refused, as were repeated columns. Tabs, CRLF, a byte order
  mark, markup, control characters and look-alike numbers did no harm. I looked at one picture.
- Large papers. Three documents of 30,000 lines took 2 s. A year of invoices that name 100 orders on
  every line took up to 20 s, and one delivery line for 3,000 orders and invoices took 39 s.

### Bug 1. A duplicate of a paid invoice is paid, if other goods are waiting for their bill

    kind,document,item,quantity,unit_price,order_ref,delivery_ref,paid
    order,PO-1,gloves,10,4,,,
    delivery,DN-1,gloves,10,,PO-1,,
    invoice,INV-1,gloves,10,4,PO-1,,yes
    invoice,INV-2,gloves,10,4,PO-1,DN-1,
    order,PO-2,gloves,10,4,,,
    delivery,DN-2,gloves,10,,,,

**Right:** hold INV-2's 40.00. Both invoices name PO-1, which is for 10, and the statement for the
first three rows said to pay INV-1 for those 10. Without the last row, INV-2 is held.

**It did:** `--pay` gives this, and the picture says the same. If she pays it, a third invoice for
PO-2 and DN-2 is also paid in full. That makes 120.00 for 30 gloves, when 20 were ordered and came.

    INV-2: billed 40.00, pay 40.00, hold 0.00
      line 1, gloves: pay 40.00 for 10 on PO-1 line 1 (stated)

### Bug 2. An order that's shipped twice is paid twice

    kind,document,item,quantity,unit_price,order_ref,delivery_ref,paid
    order,PO-1,gloves,10,4,,,
    delivery,DN-1,gloves,10,,,,
    invoice,INV-1,gloves,10,4,PO-1,DN-1,yes
    delivery,DN-2,gloves,10,,PO-1,,
    invoice,INV-2,gloves,10,4,PO-1,DN-2,

**Right:** hold INV-2's 40.00. Only 10 gloves were ever ordered, and the statement for the first
three rows said to pay INV-1 "for 10 on PO-1 line 1 (stated)". With no `yes`, it pays 40.00 in all.

**It did:** `--pay` gives this, so she pays 80.00 for 20. It does the same when both delivery notes
name PO-1, if the sheet has no dates and its newest rows are at the top.

    INV-2: billed 40.00, pay 40.00, hold 0.00
      line 1, gloves: pay 40.00 for 10 on PO-1 line 1 (stated)

### Bug 3. The dearer order's price is paid twice, and the overcharge is never held

    kind,document,item,quantity,unit_price,order_ref,delivery_ref,paid
    order,PO-1,gloves,10,5,,,
    order,PO-2,gloves,10,4,,,
    delivery,DN-1,gloves,20,,PO-1;PO-2,,
    invoice,INV-1,gloves,10,5,,DN-1,yes
    invoice,INV-2,gloves,10,5,PO-1,DN-1,

**Right:** pay at most 40.00 more. The two orders come to 90.00, and the statement for the first four
rows said to pay INV-1 "50.00 for 10 on PO-1 line 1 (stated)". With no `yes`, it pays 90.00 in all.

**It did:** `--pay` gives this, so she pays 100.00. Only the report and the picture remark on the
price, and they now blame the paid invoice.

    INV-2: billed 50.00, pay 50.00, hold 0.00
      line 1, gloves: pay 50.00 for 10 on PO-1 line 1 (stated)

### For the owner to decide
README.md or NOTES.md allows each of these, but each could cost you money or start a dispute.

1. **A part payment can't be recorded.** An invoice bills 10 at 4.00, and 6 came, so you pay 24.00.
   Leave it unmarked, and next week's statement says to pay 24.00 again. Mark it paid, and the other
   16.00 never comes due when the 4 arrive.
2. **Goods that you paid for in advance are paid for again** if they come on another delivery note
   (the second question in NOTES.md). You pay 56.00 on an order of 40.00, with no remark.
3. **A new invoice with a paid one's number vanishes.** If invoice 1001 for gloves is paid, and another
   1001 bills toner, the statement says "0 invoices". It's refused only if, say, their dates differ or
   the new row says `no`.
4. **An honest invoice can be held as "not ordered", with no remark.** Amber stubs that come from the
   choice of links were allowed before they held any money. PO-1 is for 40, and PO-3 for 10. DN-2
   brings 30, and DN-3 brings 20 and names PO-1. INV-1 bills 20 and names both orders. INV-3 bills 30
   and names PO-1 and both notes. All could match, but 10 of INV-3's are held. That happened in 62 of
   the honest sets. The other 39 were held as "never arrived", and did get their remark.
5. **A warning on an order isn't in the statement.** PO-1, for 10 at 4.00, names INV-1 and never came.
   PO-2, for 10 at 5.00, did. INV-1 bills 10 at 5.00, and is paid in full on PO-2 as `inferred`. The
   remark that PO-1 names it is only in the report and the picture.
6. **A delivery row that's pasted twice in one file counts twice.** If 5 came and 10 are billed, you
   pay for 10, with no remark.
7. **A paid shortfall is held against another order's honest invoice** (the first question in
   NOTES.md). A paid invoice with no references is 4 short, so 4 are held on a later one that names
   its own order and delivery note. The row does say why.
