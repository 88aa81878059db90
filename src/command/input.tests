// Where the papers come from, and what the command says of those that it can't use.
import server/scenarios { CommandResult, run_command, write_file }
import ./helpers { expected_report, others, with_tool }

test "lines come from several files, or from standard input" with scenarios {
  with_tool(() => {
    expect run_command("--text orders.csv others.csv") == CommandResult { stdout: expected_report }
    expect run_command("--text", input: others).stdout
      .contains("\n  DN-1 refers to order PO-1, which wasn't supplied.\n")
  })
}

test "a spreadsheet's export is read as it comes" with scenarios {
  export = "\u{feff}Kind;Document;Item;Quantity;Order ref;Budget\r\nOrder;7;gloves;12.00;;B1\r\n"
    + ";;;;;\r\nDelivery;7; gloves ;12;7;\r\nInvoice;INV-1;gloves;12.0;7;\r\n"
  report = """
    3 lines on 3 documents, in 1 cluster
      0 billed, never arrived
      0 not billed
      0 not ordered
      0 not delivered

    Cluster 1: all quantities agree
      gloves: 12 from order 7 line 1 to delivery note 7 line 1 (stated)
      gloves: 12 from delivery note 7 line 1 to INV-1 line 1 (stated)

    """
  with_tool(() => {
    write_file("export.csv", export)
    expect run_command("export.csv --text") == CommandResult {
      stdout: report,
      stderr: "untangle: export.csv: ignoring these columns: budget\n",
    }
  })
}

test "a file isn't counted twice" with scenarios {
  with_tool(() => {
    expect run_command("orders.csv ./orders.csv")
      == CommandResult { exit_code: 2, stderr: "untangle: ./orders.csv is given twice\n" }
  })
}

test "a copy of a file isn't counted twice" with scenarios {
  with_tool(() => {
    write_file("copy.csv", others)
    expect run_command("orders.csv others.csv copy.csv") == CommandResult {
      exit_code: 1,
      stderr: "untangle: copy.csv:2: an earlier file has 6 of pen on delivery note DN-1 too. "
        + "If this is another line, give it a line number\n",
    }
  })
}

test "a row that's in two exports isn't counted twice" with scenarios {
  heading = "kind,document,item,quantity,order_ref"
  repeated = "delivery,DN-1,gloves,6,PO-1"
  with_tool(() => {
    write_file("november.csv", "{heading}\norder,PO-1,gloves,10,\n{repeated}\n")
    write_file("december.csv", "{heading}\ndelivery,DN-2,gloves,4,PO-1\n{repeated}\n")
    expect run_command("november.csv december.csv --text") == CommandResult {
      exit_code: 1,
      stderr: "untangle: december.csv:3: an earlier file has 6 of gloves on delivery note DN-1 "
        + "too. If this is another line, give it a line number\n",
    }
  })
}

test "input that can't be used is refused, with its place" with scenarios {
  with_tool(() => {
    write_file("bad.csv", "kind,document,item,quantity\norder,PO-1,,1\n")
    expect run_command("bad.csv")
      == CommandResult { exit_code: 1, stderr: "untangle: bad.csv:2: the item is empty\n" }
    write_file("latin.csv", [0xe9])
    expect run_command("latin.csv")
      == CommandResult { exit_code: 1, stderr: "untangle: latin.csv: it isn't UTF-8 text\n" }
    expect run_command("x")
      == CommandResult { exit_code: 2, stderr: "untangle: \"x\": no such file or folder\n" }
  })
}

test "a column that isn't known gets a warning" with scenarios {
  with_tool(() => {
    result = run_command("", input: "kind,document,item,quantity,PO\n")
    expect result.exit_code == 0
    expect result.stderr == "untangle: standard input: ignoring these columns: po\n"
  })
}

test "a price that can't be read is refused, with its place and its cell" with scenarios {
  (kind, price) = (each("order", "invoice"), each("1.200", "4,50", "-1", "£4"))
  with_tool(() => {
    write_file(
      "papers.csv",
      """
        kind,document,item,quantity,unit_price,order_ref,delivery_ref
        {kind},PO-1,gloves,10,"{price}",,
        """,
    )
    expect run_command("papers.csv --text") == CommandResult {
      exit_code: 1,
      stderr: "untangle: papers.csv:2: the unit_price should be a price such as 4.50, "
        + "from 0 to 999999999.99, not \"{price}\"\n",
    }
  })
}

test "a paid cell that isn't yes or no is refused, with its place and its cell" with scenarios {
  with_tool(() => {
    write_file(
      "papers.csv",
      """
        kind,document,item,quantity,unit_price,order_ref,delivery_ref,paid
        order,PO-1,gloves,10,4.00,,,
        delivery,DN-1,gloves,10,,PO-1,,
        invoice,INV-1,gloves,10,4.00,PO-1,DN-1,partly
        """,
    )
    expect run_command("papers.csv --text") == CommandResult {
      exit_code: 1,
      stderr: "untangle: papers.csv:4: the paid should be yes, no or empty, not \"partly\"\n",
    }
  })
}

test "an invoice can't be paid in one file and not in another" with scenarios {
  with_tool(() => {
    write_file(
      "old.csv",
      """
        kind,document,item,quantity,unit_price,order_ref,delivery_ref,paid
        order,PO-1,gloves,10,4.00,,,
        delivery,DN-1,gloves,10,,PO-1,,
        invoice,INV-1,gloves,10,4.00,PO-1,DN-1,yes
        """,
    )
    write_file(
      "new.csv",
      """
        kind,document,item,quantity,unit_price,order_ref,delivery_ref,paid
        order,PO-2,tape,3,2.00,,,
        invoice,INV-1,tape,3,2.00,PO-2,,no
        """,
    )
    expect run_command("old.csv new.csv --pay") == CommandResult {
      exit_code: 1,
      stderr: "untangle: new.csv:3: invoice INV-1 is already marked as paid\n",
    }
  })
}
