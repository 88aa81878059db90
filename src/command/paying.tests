// What `--pay` says to pay and to hold while no invoice is paid.
import server/scenarios { CommandResult, run_command, write_file }
import ./helpers { expect_output, with_tool }

test "the statement holds an excess, a surplus and a shortfall" with scenarios {
  input = """
    kind,document,item,quantity,unit_price,order_ref,delivery_ref
    order,PO-1,gloves,10,4,,
    delivery,DN-1,gloves,12,see invoice,PO-1,
    invoice,INV-1,gloves,16,4.5,PO-1,DN-1
    """
  expect_output("--pay", input, """
    1 invoice: billed 72.00, pay 40.00, hold 32.00

    INV-1: billed 72.00, pay 40.00, hold 32.00
      line 1, gloves: pay 40.00 for 10 on PO-1 line 1 (stated)
      line 1, gloves: hold 5.00 for 10 priced above PO-1 line 1
      line 1, gloves: hold 9.00 for 2 not ordered
      line 1, gloves: hold 18.00 for 4 never arrived
      INV-1 line 1 charges 4.50 each, but PO-1 line 1 says 4.00.

    """)
}

test "a line has one pay row for each order line, which says how far it was checked"
    with scenarios {
  input = """
    kind,document,item,quantity,unit_price,order_ref,delivery_ref
    order,PO-1,gloves,10,4.00,,
    order,PO-2,gloves,10,5.00,,
    order,PO-2,tips,3,,,
    delivery,DN-1,gloves,6,,PO-1,
    delivery,DN-2,gloves,10,,PO-2,
    delivery,DN-2,tips,3,,PO-2,
    delivery,DN-2,mug,1,,,
    delivery,DN-3,gloves,4,,,
    invoice,INV-1,gloves,20,4.50,,DN-1; DN-2; DN-3
    invoice,INV-1,tips,3,12.25,,DN-2
    invoice,INV-1,mug,1,0,,DN-2
    """
  expect_output("--pay", input, """
    1 invoice: billed 126.75, pay 121.75, hold 5.00

    INV-1: billed 126.75, pay 121.75, hold 5.00
      line 1, gloves: pay 40.00 for 10 on PO-1 line 1 (inferred)
      line 1, gloves: hold 5.00 for 10 priced above PO-1 line 1
      line 1, gloves: pay 45.00 for 10 on PO-2 line 1 (stated)
      line 2, tips: pay 36.75 for 3 on PO-2 line 2 (stated, price not checked)
      INV-1 line 1 charges 4.50 each, but PO-1 line 1 says 4.00.

    """)
}

test "a surplus falls to the newest invoice, and isn't held unless it's billed" with scenarios {
  input = """
    kind,document,date,item,quantity,unit_price,order_ref,delivery_ref
    order,PO-1,2026-11-02,gloves,10,4.00,,
    order,PO-1,2026-11-02,dishes,50,0.35,,
    delivery,DN-1,2026-11-10,gloves,15,,PO-1,
    delivery,DN-1,2026-11-10,dishes,55,,PO-1,
    invoice,INV-2,2026-12-01,gloves,5,4.00,PO-1,DN-1
    invoice,INV-1,2026-11-12,gloves,8,4.00,PO-1,
    invoice,INV-1,2026-11-12,dishes,50,0.35,,DN-1
    """
  expect_output("--pay", input, """
    2 invoices: billed 69.50, pay 57.50, hold 12.00

    INV-2: billed 20.00, pay 8.00, hold 12.00
      line 1, gloves: pay 8.00 for 2 on PO-1 line 1 (stated)
      line 1, gloves: hold 12.00 for 3 not ordered

    INV-1: billed 49.50, pay 49.50, hold 0.00
      line 1, gloves: pay 32.00 for 8 on PO-1 line 1 (stated)
      line 2, dishes: pay 17.50 for 50 on PO-1 line 2 (stated)

    """)
}

test "an invoice that names an order has that order's units before an older invoice does"
    with scenarios {
  input = """
    kind,document,item,quantity,unit_price,order_ref,delivery_ref
    order,PO-1,gloves,10,4.00,,
    order,PO-2,gloves,10,5.00,,
    delivery,DN-1,gloves,20,,PO-1; PO-2,
    invoice,INV-1,gloves,8,4.00,,DN-1
    invoice,INV-2,gloves,8,5.00,,DN-1
    invoice,INV-3,gloves,4,4.00,PO-1,DN-1
    """
  expect_output("--pay", input, """
    3 invoices: billed 88.00, pay 88.00, hold 0.00

    INV-1: billed 32.00, pay 32.00, hold 0.00
      line 1, gloves: pay 24.00 for 6 on PO-1 line 1 (stated)
      line 1, gloves: pay 8.00 for 2 on PO-2 line 1 (stated)

    INV-2: billed 40.00, pay 40.00, hold 0.00
      line 1, gloves: pay 40.00 for 8 on PO-2 line 1 (stated)

    INV-3: billed 16.00, pay 16.00, hold 0.00
      line 1, gloves: pay 16.00 for 4 on PO-1 line 1 (stated)

    """)
}

test "a guess doesn't push an invoice off the order that it names" with scenarios {
  input = """
    kind,document,item,quantity,unit_price,order_ref,delivery_ref,invoice_ref
    order,PO-1,gloves,10,4.00,,DN-1,INV-1
    order,PO-2,gloves,10,5.00,,,
    delivery,DN-1,gloves,20,,,,
    invoice,INV-2,gloves,10,5.00,PO-2,DN-1,
    invoice,INV-3,gloves,10,5.00,,,
    """
  expect_output("--pay", input, """
    2 invoices: billed 100.00, pay 50.00, hold 50.00

    INV-2: billed 50.00, pay 50.00, hold 0.00
      line 1, gloves: pay 50.00 for 10 on PO-2 line 1 (stated)

    INV-3: billed 50.00, pay 0.00, hold 50.00
      line 1, gloves: hold 50.00 for 10 never arrived
      INV-3 line 1 may be short only because of how the links were chosen, since DN-1 line 1 has units that aren't billed.

    """)
}

test "the statement is exact at the largest price and quantity" with scenarios {
  input = """
    kind,document,item,quantity,unit_price,order_ref,delivery_ref
    order,PO-1,beads,999999999999,999999999.99,,
    delivery,DN-1,beads,999999999999,,PO-1,
    invoice,INV-1,beads,999999999999,999999999.99,PO-1,DN-1
    invoice,INV-2,beads,1200,1.05,PO-1,DN-2
    """
  expect_output("--pay", input, """
    2 invoices: billed 999,999,999,989,000,001,260.01, pay 999,999,999,989,000,000,000.01, hold 1,260.00

    INV-1: billed 999,999,999,989,000,000,000.01, pay 999,999,999,989,000,000,000.01, hold 0.00
      line 1, beads: pay 999,999,999,989,000,000,000.01 for 999,999,999,999 on PO-1 line 1 (stated)

    INV-2: billed 1,260.00, pay 0.00, hold 1,260.00
      line 1, beads: hold 1,260.00 for 1,200 never arrived
      INV-2 refers to delivery note DN-2, which wasn't supplied.

    """)
}

test "the statement names documents as the report does, and lists what costs nothing"
    with scenarios {
  input = """
    kind,document,item,quantity,unit_price,order_ref,delivery_ref
    order,7,pen,1,0,,
    delivery,D,pen,1,,7,
    invoice,7,pen,2,0,7,
    invoice,8,pen,0,5,,
    """
  expect_output("--pay", input, """
    2 invoices: billed 0.00, pay 0.00, hold 0.00

    invoice 7: billed 0.00, pay 0.00, hold 0.00
      line 1, pen: pay 0.00 for 1 on order 7 line 1 (stated)

    8: billed 0.00, pay 0.00, hold 0.00

    """)
}

test "the statement needs a price on every invoice row" with scenarios {
  input = """
    kind,document,item,quantity,unit_price,order_ref,delivery_ref
    order,PO-1,gloves,10,4.00,,
    delivery,DN-1,gloves,10,,PO-1,
    invoice,INV-1,gloves,10,,PO-1,DN-1
    """
  message = "--pay needs a unit_price on every invoice row"
  with_tool(() => {
    write_file("papers.csv", input)
    expect run_command("papers.csv --pay")
      == CommandResult { exit_code: 1, stderr: "untangle: papers.csv:4: {message}\n" }
    expect run_command("orders.csv others.csv --pay")
      == CommandResult { exit_code: 1, stderr: "untangle: others.csv:3: {message}\n" }
  })
}

test "an invoice that states the order goes before an older one only if that's a guess"
    with scenarios {
  input = """
    kind,document,item,quantity,unit_price,order_ref,delivery_ref
    order,PO-1,gloves,10,4.00,,
    order,PO-1,tips,5,9.00,,
    delivery,DN-1,gloves,20,,,
    delivery,DN-1,tips,10,,PO-1,
    invoice,INV-1,gloves,10,4.00,PO-1,
    invoice,INV-1,tips,5,9.00,PO-1,
    invoice,INV-2,gloves,10,4.00,PO-1,DN-1
    invoice,INV-2,tips,5,9.00,PO-1,DN-1
    """
  expect_output("--pay", input, """
    2 invoices: billed 170.00, pay 85.00, hold 85.00

    INV-1: billed 85.00, pay 45.00, hold 40.00
      line 1, gloves: hold 40.00 for 10 not ordered
      line 2, tips: pay 45.00 for 5 on PO-1 line 2 (stated)

    INV-2: billed 85.00, pay 40.00, hold 45.00
      line 1, gloves: pay 40.00 for 10 on PO-1 line 1 (stated)
      line 2, tips: hold 45.00 for 5 not ordered

    """)
}
