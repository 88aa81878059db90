// How a reference cell is read: the words for no reference, commas and line numbers.
import random
import server/scenarios { CommandResult, run_command, write_file }
import ../paperwork { Kind }
import ./helpers { expect_output, with_tool }

test "n/a for a delivery note doesn't accuse an honest supplier" with scenarios {
  input = """
    kind,document,item,quantity,order_ref,delivery_ref,invoice_ref
    order,PO-1,gloves,10,,,
    delivery,DN-1,gloves,10,PO-1,,
    invoice,INV-1,gloves,10,PO-1,n/a,
    """
  expect_output("--text", input, """
    3 lines on 3 documents, in 1 cluster
      0 billed, never arrived
      0 not billed
      0 not ordered
      0 not delivered

    Cluster 1: all quantities agree
      gloves: 10 from PO-1 line 1 to DN-1 line 1 (stated)
      gloves: 10 from DN-1 line 1 to INV-1 line 1 (stated)

    """)
}

test "every word for no reference is read as none, in any case and any column" with scenarios {
  input = """
    kind,document,item,quantity,order_ref,delivery_ref,invoice_ref
    order,PO-1,gloves,10,-,–,—
    delivery,DN-1,gloves,10,n/a,NA,#N/A
    invoice,INV-1,gloves,10,N/A,None,-
    """
  expect_output("--text", input, """
    3 lines on 3 documents, in 1 cluster
      0 billed, never arrived
      0 not billed
      0 not ordered
      0 not delivered

    Cluster 1: all quantities agree
      gloves: 10 from PO-1 line 1 to DN-1 line 1 (inferred)
      gloves: 10 from DN-1 line 1 to INV-1 line 1 (inferred)

    """)
}

test "only a whole entry means no reference" with scenarios {
  input = """
    kind,document,item,quantity,order_ref,delivery_ref,invoice_ref
    order,NA-7,gloves,10,,,
    delivery,DN-1,gloves,6,NA-7; n/a,,
    invoice,INV-1,gloves,10,,none; DN-1,
    """
  expect_output("--text", input, """
    3 lines on 3 documents, in 1 cluster
      4 billed, never arrived
      0 not billed
      0 not ordered
      4 not delivered

    Cluster 1: something is billed but never arrived
      ! gloves: 4 not delivered (NA-7 line 1)
      ! gloves: 4 billed, never arrived (INV-1 line 1)
      gloves: 6 from NA-7 line 1 to DN-1 line 1 (stated)
      gloves: 6 from DN-1 line 1 to INV-1 line 1 (stated)

    """)
}

const no_reference: List<Text> = ["n/a", "#n/a", "na", "none", "-", "–", "—"]

// Adds up to two of those words to a cell's list, in mixed case.
fn padded(cell: Str, edit rng: random.Rng) -> Text {
  var entries: List<Text> = if cell.is_empty() { [] } else { cell.split(';').map(each => "{each}") }
  for _ in 0..rng.below(3) {
    word = no_reference[rng.below(no_reference.size)].char_list().map(char => {
      if rng.below(2) == 0 { "{char}".upper_ascii() } else { "{char}" }
    })

    entries.insert(rng.below(entries.size + 1), word.join(""))
  }

  entries.join([";", ",", " ; ", ", "][rng.below(4)])
}

// Returns the same papers twice, the second time with those words. Some rows are blank.
fn plain_and_padded(edit rng: random.Rng) -> (Text, Text) {
  heading = "kind,document,item,quantity,order_ref,delivery_ref,invoice_ref"
  var plain = "{heading}", with_words = "{heading}"
  for _ in 0..rng.below(12) {
    kind = Kind.all.get(rng.below(4))
    start = match kind {
      some(own) => "\n{own.name},N{rng.below(3)},pen,{rng.below(4)}"
      none => "\n,,,"
    }

    plain.add(start)
    with_words.add(start)
    for other in Kind.all {
      can_refer = kind is not none and kind != other
      cell = if can_refer { ["", "", "N0", "N1 line 1", "N1;N2"][rng.below(5)] } else { "" }
      plain.add(",\"{cell}\"")
      with_words.add(",\"{padded(cell, edit rng)}\"")
    }
  }

  (plain, with_words)
}

test "a word for no reference never changes the picture or the report" (seed: u64) with scenarios {
  var rng = random.new(seed)
  (plain, with_words) = plain_and_padded(edit rng)
  with_tool(() => {
    for option in ["", "--text"] {
      expected = run_command(option, input: plain)
      expect expected.exit_code == 0
      expect run_command(option, input: with_words) == expected
    }
  })
}

test "order 1,234 is refused, and isn't taken for order 1" with scenarios {
  with_tool(() => {
    write_file(
      "in.csv",
      """
        kind,document,item,quantity,order_ref,delivery_ref,invoice_ref
        order,1,gloves,10,,,
        order,1234,gloves,10,,,
        delivery,DN-1,gloves,10,"1,234",,
        """,
    )
    for options in ["--text", "-o out"] {
      expect run_command("in.csv {options}") == CommandResult {
        exit_code: 1,
        stderr: `untangle: in.csv:4: the order_ref "1,234" has a comma that may be part of a `
          + "number. If it is, drop the comma. If not, use a semicolon\n",
      }
    }

    expect scenarios.read_file("out") is none
  })
}

test "a comma that can't be inside a number separates two references" with scenarios {
  input = """
    kind,document,item,quantity,order_ref,delivery_ref,invoice_ref
    order,4101,gloves,4,,,
    order,4102,gloves,6,,,
    delivery,101,gloves,10,"4101,4102",,
    order,4103,gloves,3,,,
    delivery,102,gloves,3,4103,,
    invoice,INV-1,gloves,13,,"101, 102",
    """
  expect_output("--text", input, """
    6 lines on 6 documents, in 1 cluster
      0 billed, never arrived
      0 not billed
      0 not ordered
      0 not delivered

    Cluster 1: all quantities agree
      gloves: 4 from 4101 line 1 to 101 line 1 (stated)
      gloves: 6 from 4102 line 1 to 101 line 1 (stated)
      gloves: 10 from 101 line 1 to INV-1 line 1 (stated)
      gloves: 3 from 4103 line 1 to 102 line 1 (stated)
      gloves: 3 from 102 line 1 to INV-1 line 1 (stated)

    """)
}

test "a reference can name a line by its number, in any case" with scenarios {
  input = """
    kind,document,line,item,quantity,unit_price,order_ref
    order,PO-1,10,gloves,5,4.00,
    order,PO-1,20,gloves,5,5.00,
    delivery,DN-1,,gloves,5,,PO-1 line 20
    invoice,INV-1,,gloves,5,5.00,po-1 Line 20
    invoice,INV-2,,gloves,5,4.00,PO-1 line 30
    """
  expect_output("--pay", input, """
    2 invoices: billed 45.00, pay 25.00, hold 20.00

    INV-1: billed 25.00, pay 25.00, hold 0.00
      line 1, gloves: pay 25.00 for 5 on PO-1 line 20 (stated)

    INV-2: billed 20.00, pay 0.00, hold 20.00
      line 1, gloves: hold 20.00 for 5 never arrived
      INV-2 line 1 refers to order PO-1 line 30, which doesn't exist.

    """)
}
