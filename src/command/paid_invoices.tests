// What marking an invoice paid leaves out of the statement, and what it holds on other invoices.
import server/scenarios { CommandResult, run_command, write_file }
import ./helpers { expect_output, with_tool }

// The invoice's `paid` cell comes next.
const one_invoice = """
  kind,document,item,quantity,unit_price,order_ref,delivery_ref,paid
  order,PO-1,gloves,10,4.00,,,
  delivery,DN-1,gloves,10,,PO-1,,
  invoice,INV-1,gloves,10,4.00,PO-1,DN-1,
  """

test "the report doesn't say that an invoice is paid" with scenarios {
  expect_output(
    "--text",
    "{one_invoice}yes",
    """
      3 lines on 3 documents, in 1 cluster
        0 billed, never arrived
        0 not billed
        0 not ordered
        0 not delivered

      Cluster 1: all quantities agree
        gloves: 10 from PO-1 line 1 to DN-1 line 1 (stated)
        gloves: 10 from DN-1 line 1 to INV-1 line 1 (stated)

      """,
  )
}

test "the statement leaves out paid invoices, and says how many" with scenarios {
  input = """
    kind,document,item,quantity,unit_price,order_ref,delivery_ref,paid
    order,PO-1,gloves,10,4.00,,,
    delivery,DN-1,gloves,3,,PO-1,,
    delivery,DN-2,gloves,3,,PO-1,,
    delivery,DN-3,gloves,4,,PO-1,,
    invoice,INV-1,gloves,3,4.00,PO-1,DN-1,yes
    invoice,INV-2,gloves,3,4.00,PO-1,DN-2,Yes
    invoice,INV-3,gloves,4,4.50,PO-1,DN-3,
    """
  expect_output("--pay", input, """
    1 invoice: billed 18.00, pay 16.00, hold 2.00
    2 paid invoices left out

    INV-3: billed 18.00, pay 16.00, hold 2.00
      line 1, gloves: pay 16.00 for 4 on PO-1 line 1 (stated)
      line 1, gloves: hold 2.00 for 4 priced above PO-1 line 1
      INV-3 line 1 charges 4.50 each, but PO-1 line 1 says 4.00.

    """)
}

test "a yes counts on any row of an invoice, and on no other document" with scenarios {
  input = """
    kind,document,item,quantity,unit_price,order_ref,delivery_ref,paid
    order,PO-1,tape,3,2.00,,,in advance
    order,PO-1,tips,5,9.00,,,
    order,PO-1,flasks,2,4.80,,,
    order,PO-1,paper,30,3.95,,,yes
    delivery,DN-1,tape,3,,PO-1,,yes
    delivery,DN-1,tips,5,,PO-1,,no
    delivery,DN-1,flasks,2,,PO-1,,
    delivery,DN-1,paper,20,,PO-1,,?
    invoice,INV-9,paper,30,3.95,PO-1,DN-1,NO
    invoice,INV-5,tape,3,2.00,PO-1,DN-1,
    invoice,INV-2,flasks,2,4.80,PO-1,DN-1,
    invoice,inv-5,tips,5,9.00,PO-1,DN-1,YES
    """
  expect_output("--pay", input, """
    2 invoices: billed 128.10, pay 88.60, hold 39.50
    1 paid invoice left out

    INV-9: billed 118.50, pay 79.00, hold 39.50
      line 1, paper: pay 79.00 for 20 on PO-1 line 4 (stated)
      line 1, paper: hold 39.50 for 10 never arrived

    INV-2: billed 9.60, pay 9.60, hold 0.00
      line 1, flasks: pay 9.60 for 2 on PO-1 line 3 (stated)

    """)
}

test "the statement of one invoice is empty if it's paid, and as usual if it isn't" with scenarios {
  (paid, expected) = each(
    ("yes", "0 invoices: billed 0.00, pay 0.00, hold 0.00\n1 paid invoice left out\n"),
    (
      "no",
      """
        1 invoice: billed 40.00, pay 40.00, hold 0.00

        INV-1: billed 40.00, pay 40.00, hold 0.00
          line 1, gloves: pay 40.00 for 10 on PO-1 line 1 (stated)

        """,
    ),
  )
  expect_output("--pay", "{one_invoice}{paid}", expected)
}

test "the statement needs a price on a paid invoice too" with scenarios {
  with_tool(() => {
    write_file(
      "papers.csv",
      """
        kind,document,item,quantity,unit_price,order_ref,delivery_ref,paid
        invoice,INV-1,gloves,10,,,,yes
        """,
    )
    expect run_command("papers.csv --pay") == CommandResult {
      exit_code: 1,
      stderr: "untangle: papers.csv:2: --pay needs a unit_price on every invoice row\n",
    }
  })
}

test "goods that a paid invoice covered aren't paid for again on a new one" with scenarios {
  input = """
    kind,document,item,quantity,unit_price,order_ref,delivery_ref,paid
    order,PO-1,gloves,10,4.00,,,
    order,PO-1,tape,5,2.00,,,
    delivery,DN-1,gloves,10,,PO-1,,
    delivery,DN-1,tape,5,,PO-1,,
    invoice,INV-1,gloves,10,4.00,PO-1,,yes
    invoice,INV-1,tape,3,2.00,PO-1,,
    invoice,INV-2,gloves,10,4.50,PO-1,DN-1,
    invoice,INV-2,tape,5,2.10,PO-1,DN-1,
    """
  expect_output("--pay", input, """
    1 invoice: billed 55.50, pay 4.00, hold 51.50
    1 paid invoice left out

    INV-2: billed 55.50, pay 4.00, hold 51.50
      line 1, gloves: hold 45.00 for 10 on PO-1 line 1 that INV-1 line 1 may have paid for
      line 2, tape: pay 4.00 for 2 on PO-1 line 2 (stated)
      line 2, tape: hold 0.20 for 2 priced above PO-1 line 2
      line 2, tape: hold 6.30 for 3 on PO-1 line 2 that INV-1 line 2 may have paid for
      INV-2 line 1 charges 4.50 each, but PO-1 line 1 says 4.00.
      INV-2 line 2 charges 2.10 each, but PO-1 line 2 says 2.00.

    """)
}

test "a duplicate of a paid invoice stays held when other goods await their bill" with scenarios {
  input = """
    kind,document,item,quantity,unit_price,order_ref,delivery_ref,paid
    order,PO-1,gloves,10,4.00,,,
    delivery,DN-1,gloves,10,,PO-1,,
    invoice,INV-1,gloves,10,4.00,PO-1,,yes
    invoice,INV-2,gloves,10,4.00,PO-1,DN-1,
    order,PO-2,gloves,10,4.00,,,
    delivery,DN-2,gloves,10,,,,
    """
  expect_output("--pay", input, """
    1 invoice: billed 40.00, pay 0.00, hold 40.00
    1 paid invoice left out

    INV-2: billed 40.00, pay 0.00, hold 40.00
      line 1, gloves: hold 40.00 for 10 on PO-1 line 1 that INV-1 line 1 may have paid for

    """)
}

test "an order that's shipped and billed twice isn't paid twice" with scenarios {
  input = """
    kind,document,item,quantity,unit_price,order_ref,delivery_ref,paid
    order,PO-1,gloves,10,4.00,,,
    order,PO-1,tips,5,9.00,,,
    delivery,DN-1,gloves,10,,,,
    delivery,DN-1,tips,5,,,,
    invoice,INV-1,gloves,10,4.00,PO-1,DN-1,yes
    invoice,INV-1,tips,5,9.00,,DN-1,yes
    delivery,DN-2,gloves,10,,PO-1,,
    delivery,DN-2,tips,5,,PO-1,,
    invoice,INV-2,gloves,10,4.00,PO-1,DN-2,
    invoice,INV-2,tips,5,9.00,PO-1,DN-2,
    """
  expect_output("--pay", input, """
    1 invoice: billed 85.00, pay 0.00, hold 85.00
    1 paid invoice left out

    INV-2: billed 85.00, pay 0.00, hold 85.00
      line 1, gloves: hold 40.00 for 10 on PO-1 line 1 that INV-1 line 1 may have paid for
      line 2, tips: hold 45.00 for 5 on PO-1 line 2 that INV-1 line 2 may have paid for

    """)
}

test "an order that's paid for isn't paid again under another delivery note" with scenarios {
  input = """
    kind,document,item,quantity,unit_price,order_ref,delivery_ref,paid
    order,PO-1,gloves,10,4.00,,,
    order,PO-1,masks,10,4.00,,,
    order,PO-1,tape,20,2.00,,,
    delivery,DN-1,gloves,10,,PO-1,,
    delivery,DN-1,masks,6,,PO-1,,
    delivery,DN-1,tape,6,,PO-1,,
    invoice,INV-1,gloves,10,4.00,PO-1,DN-01,yes
    invoice,INV-1,masks,10,4.00,PO-1,DN-1,yes
    invoice,INV-1,tape,10,2.00,,DN-1,yes
    delivery,DN-2,masks,4,,PO-1,,
    delivery,DN-2,tape,14,,PO-1,,
    invoice,INV-2,gloves,10,4.00,PO-1,DN-1,
    invoice,INV-2,masks,4,4.00,PO-1,DN-2,
    invoice,INV-2,tape,14,2.00,PO-1,DN-2,
    """
  expect_output("--pay", input, """
    1 invoice: billed 84.00, pay 20.00, hold 64.00
    1 paid invoice left out

    INV-2: billed 84.00, pay 20.00, hold 64.00
      line 1, gloves: hold 40.00 for 10 on PO-1 line 1 that INV-1 line 1 may have paid for
      line 2, masks: hold 16.00 for 4 on PO-1 line 2 that INV-1 line 2 may have paid for
      line 3, tape: pay 20.00 for 10 on PO-1 line 3 (stated)
      line 3, tape: hold 8.00 for 4 on PO-1 line 3 that INV-1 line 3 may have paid for

    """)
}

test "a paid invoice that's short holds nothing of another order's" with scenarios {
  input = """
    kind,document,item,quantity,unit_price,order_ref,delivery_ref,paid
    order,PO-1,gloves,10,4.00,,,
    order,PO-1,tips,5,9.00,,,
    delivery,DN-1,gloves,6,,PO-1,,
    delivery,DN-1,tips,3,,PO-1,,
    invoice,INV-1,gloves,10,5.00,PO-1,,yes
    invoice,INV-1,tips,5,9.00,,DN-1,yes
    order,PO-2,gloves,10,5.00,,,
    order,PO-2,tips,5,9.00,,,
    delivery,DN-2,gloves,10,,PO-2,,
    delivery,DN-2,tips,5,,PO-2,,
    invoice,INV-2,gloves,10,5.00,PO-2,DN-2,
    invoice,INV-2,tips,5,9.00,PO-2,DN-2,
    """
  expect_output("--pay", input, """
    1 invoice: billed 95.00, pay 95.00, hold 0.00
    1 paid invoice left out

    INV-2: billed 95.00, pay 95.00, hold 0.00
      line 1, gloves: pay 50.00 for 10 on PO-2 line 1 (stated)
      line 2, tips: pay 45.00 for 5 on PO-2 line 2 (stated)

    """)
}

test "the dearer order's price isn't paid twice" with scenarios {
  input = """
    kind,document,item,quantity,unit_price,order_ref,delivery_ref,paid
    order,PO-1,gloves,10,5.00,,,
    order,PO-2,gloves,10,4.00,,,
    delivery,DN-1,gloves,20,,PO-1; PO-2,,
    invoice,INV-1,gloves,10,5.00,,DN-1,yes
    invoice,INV-2,gloves,10,5.00,PO-1,DN-1,
    """
  expect_output("--pay", input, """
    1 invoice: billed 50.00, pay 0.00, hold 50.00
    1 paid invoice left out

    INV-2: billed 50.00, pay 0.00, hold 50.00
      line 1, gloves: hold 50.00 for 10 on PO-1 line 1 that INV-1 line 1 may have paid for

    """)
}

test "an undated invoice is the newest, so it's held first for a paid one" with scenarios {
  input = """
    kind,document,date,item,quantity,unit_price,order_ref,delivery_ref,paid
    order,PO-1,2026-11-02,gloves,20,4.00,,,
    delivery,DN-1,2026-11-05,gloves,6,,PO-1,,
    invoice,INV-1,2026-11-06,gloves,12,4.00,PO-1,DN-1,yes
    delivery,DN-2,2026-11-20,gloves,14,,PO-1,,
    invoice,INV-3,,gloves,5,4.00,PO-1,DN-2,
    invoice,INV-2,2026-11-23,gloves,5,4.00,PO-1,DN-2,
    """
  expect_output("--pay", input, """
    2 invoices: billed 40.00, pay 32.00, hold 8.00
    1 paid invoice left out

    INV-3: billed 20.00, pay 12.00, hold 8.00
      line 1, gloves: pay 12.00 for 3 on PO-1 line 1 (stated)
      line 1, gloves: hold 8.00 for 2 on PO-1 line 1 that INV-1 line 1 may have paid for

    INV-2: billed 20.00, pay 20.00, hold 0.00
      line 1, gloves: pay 20.00 for 5 on PO-1 line 1 (stated)

    """)
}
