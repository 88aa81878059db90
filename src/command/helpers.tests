// The tests in this folder run the real main on a simulated machine, with a file for each subject.
import server/scenarios { CommandResult, run_command }
import ../main

pub const orders = "kind,document,item,quantity\norder,PO-1,pen,10\n"
pub const others = """
  kind,document,item,quantity,order_ref
  delivery,DN-1,pen,6,PO-1
  invoice,INV-1,pen,10,PO-1
  """

// The report on both of those together.
pub const expected_report = """
  3 lines on 3 documents, in 1 cluster
    4 billed, never arrived
    0 not billed
    0 not ordered
    4 not delivered

  Cluster 1: something is billed but never arrived
    ! pen: 4 not delivered (PO-1 line 1)
    ! pen: 4 billed, never arrived (INV-1 line 1)
    pen: 6 from PO-1 line 1 to DN-1 line 1 (stated)
    pen: 6 from DN-1 line 1 to INV-1 line 1 (stated)

  """

pub fn with_tool(scene: fn()) {
  files = [("orders.csv", orders), ("others.csv", others)]
  scenarios.run(main.main, autostart: false, files: files.map(x => (x.0, x.1.bytes)), scene)
}

// The input is a whole CSV file, so that a case shows its columns and can be pasted into a shell.
pub fn expect_output(option: Str, input: Str, expected: Str) {
  with_tool(() => {
    expect run_command(option, input: input) == CommandResult { stdout: expected }
  })
}
