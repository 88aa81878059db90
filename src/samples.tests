// Paperwork for the tests of several modules.
import ./paperwork { Paperwork }
import ./reading

pub fn papers_of(rows: Str) -> Paperwork {
  var papers = Paperwork()
  text = "kind,document,item,quantity,order_ref,delivery_ref,invoice_ref,date\n"
    + rows.lines().map(row => "{row}{",".repeat(7 - row.count(","))}\n").join("")
  _ = reading.read_into(edit papers, text) catch e { panic("a bad sample: {e.message}") }
  papers
}
