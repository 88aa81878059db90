fn read(text: Str) -> Paperwork {
  var papers = Paperwork()
  _ = read_into(edit papers, text)
  papers
}

fn complaint(rows: Str) -> Text {
  _ = read("kind,document,line,date,item,quantity,order_ref\n{rows}") catch e {
    return "{e.file_line}: {e.message}"
  }

  "accepted"
}

test complaint {
  "order,A,,,pen,0,"                    => "accepted"
  "quote,A,,,pen,1,"                    => `2: the kind should be order, delivery or invoice, not "quote"`
  ",,,,,,#N/A"                          => "accepted"
  ",,,,,,A; n/a"                        => `2: the kind should be order, delivery or invoice, not ""`
  ",,,,n/a,,"                           => `2: the kind should be order, delivery or invoice, not ""`
  "order,A,,n/a,pen,1,"                 => `2: the date should be a date such as 2027-01-31, not "n/a"`
  "order, ,,,pen,1,"                    => "2: the document is empty"
  "order,A,,,,1,"                       => "2: the item is empty"
  "order,A,x,,pen,1,"                   => `2: the line should be a whole number, not "x"`
  "order,A,,3/4/27,pen,1,"              => `2: the date should be a date such as 2027-01-31, not "3/4/27"`
  "order,A,,,pen,-1,"                   => `2: the quantity should be a whole number from 0 to 999999999999, not "-1"`
  "order,A,,,pen,1,B"                   => "2: one order can't refer to another, so leave order_ref empty"
  "order,A,,,pen,1,\norder,a,1,,ink,1," => "3: order a already has a line 1"
  "order,A,,2027-01-01,pen,1,\norder,A,,2027-01-02,ink,1," => "3: order A is already dated 2027-01-01"
  "order,\"A"                           => "2: a quote isn't closed"
}

test parse_quantity {
  "12"            => 12
  "12.00"         => 12
  "12.000"        => none
  "12.5"          => none
  "1,200"         => none
  ""              => none
  "999999999999"  => 999_999_999_999
  "1000000000000" => none
}

expect read("kind,document,item\n") fails Mistake { message: "there's no quantity column", .. }
expect read("") fails Mistake { message: "there's no kind column", .. }

test "a document's rows are gathered wherever they are, and numbered in turn" {
  papers = read("""
    kind,document,item,quantity
    order,7,pen,1
    invoice,7,pen,2
    ,,,
    Order,7,ink,3
    """)
  expect papers.documents.map(document => document.lines) == [[0, 2], [1]]
  expect papers.lines.map(line => line.number) == [1, 1, 2]
}

test "a cell can hold several references, to documents or to lines" {
  papers =
    read("kind,document,item,quantity,order_ref\ninvoice,I,pen,1,\"PO 1; po-2 Line 30, #4;\"")
  expect papers.lines[0].references.map(each => (each.document.folded_number, each.line_number))
    == [("po 1", none), ("po-2", 30), ("#4", none)]
}

test "a word for no reference is ordinary text in a longer entry, and in the other columns" {
  papers =
    read("kind,document,item,description,quantity,order_ref\ninvoice,NA,none,-,1,NA line 1;--")
  line = papers.lines[0]
  expect papers.documents[0].number == "NA" and line.item == "none" and line.description == "-"
  expect line.references.map(each => each.document.folded_number) == ["na", "--"]
}

test "a spreadsheet's export is read, and its other columns are reported" {
  var papers = Paperwork()
  text = "\u{feff}Kind;Document;Item;Quantity;Order ref;Price\r\ndelivery;D; a\u{a0} \u{1b}b ;2;A;1,5\r\n"
  expect read_into(edit papers, text) == ["price"]
  expect papers.lines[0].item == "a b" and papers.lines[0].references.size == 1
}

test "damaged input is read or refused, and never panics" (position: u16, new_byte: u8?) {
  var input = copy """
    kind,document,line,date,item,quantity,order_ref
    delivery,D,1,2027-01-08,pen,2.00,"A line 1; B"
    """.bytes
  index = Int(position) % input.size
  if new_byte is some(byte) { input[index] = byte } else { input.truncate(index) }
  papers = read(input.utf8_lossy()) catch _ { return }
  expect papers.lines.size <= 2
}

type Word = pen | ink | cap
data Cited { number: Word, line_number: u8? }
data Written { kind: Kind, document: Word, item: Word, quantity: Quantity, cited: [List<Cited>; 3] }

fn Cited.spelling(self) -> Text {
  if @line_number is some(line) { "{@number.name} line {line}" } else { @number.name }
}

fn Written.cited_of(self, kind: Kind) -> List<Cited> {
  if kind == @kind { [] } else { @cited[Int(kind)] }
}

test "every row that's written is read back, whatever separates its cells" (rows: List<Written>) {
  var table_rows: List<List<Text>> = [
    ["quantity", "kind", "document", "item", "order_ref", "delivery_ref", "invoice_ref"],
  ]
  for row in rows {
    own: List<Text> = ["{row.quantity}", row.kind.name, row.document.name, row.item.name]
    cells = Kind.all.map(kind => "\"{row.cited_of(kind).map(each => each.spelling()).join(", ")}\"")
    table_rows.push(own + cells)
  }

  separator = each(",", ";", "\t", "|")
  papers = read(table_rows.map(cells => cells.join(separator)).join("\n"))
  expect papers.lines.size == rows.size
  for at, row in rows {
    line = papers.lines[at]
    document = papers.documents[papers.document_of(at)]
    expect document.kind == row.kind and document.number == row.document.name
    expect document.lines[line.number - 1] == at
    expect line.item == row.item.name and line.quantity == row.quantity

    expected = Kind.all.flat_map(kind => row.cited_of(kind).map(cited => Reference {
      document: DocumentKey { kind, folded_number: cited.number.name },
      line_number: cited.line_number.map(number => Int(number)),
      as_written: cited.spelling(),
    }))

    expect Set.of(line.references) == Set.of(expected)
  }
}

fn file_of(rows: [Text]) -> Text { "kind,document,item,quantity\n{rows.join("")}" }

test "however two exports overlap, no row is counted twice" (written: List<Written>, a: u8, b: u8) {
  rows = written.map(row => "{row.kind.name},{row.document.name},{row.item.name},{row.quantity}\n")
  first_end = Int(a) % (rows.size + 1)
  (first, second) = (rows[..first_end], rows[Int(b) % (first_end + 1)..])

  var papers = read(file_of(first))
  _ = read_into(edit papers, file_of(second)) catch _ {
    expect second.any(row => first.has(row))
    return
  }

  expect papers.lines == read(file_of(rows)).lines
}

test "a document may go on in another file, with a like line if that is numbered" {
  var papers = read(file_of(["order,A,pen,1\n", "order,A,pen,1\n"]))
  _ = read_into(edit papers, "kind,document,item,quantity,line\norder,A,pen,2,\norder,A,pen,1,4")
  expect papers.lines.map(line => (line.number, Int(line.quantity)))
    == [(1, 1), (2, 1), (3, 2), (4, 1)]
}

test "a code that was pasted with an invisible character is the same code" {
  papers = read("""
    kind,document,item,quantity,order_ref
    order,PO-1,pen,1,
    delivery,D,pen\u{200b},1,PO-\u{200e}1
    """)
  expect papers.lines[1].item == "pen"
  expect papers.lines[1].references.map(each => each.document) == [papers.lines[0].document]
}

test "no invisible character changes a cell, wherever it is" {
  for code in 0..0x11_0000 {
    char = Char.of(u32(code)) else continue
    if not unicode.is_default_ignorable(char) { continue }
    expect tidy("{char}P{char}O {char} e{char}\u{301}{char}") == "PO \u{e9}"
  }
}

// The numbers that a cell names, or none if it's refused for a comma.
fn named_by(text: Str, kind: Str, column: Str) -> List<Text>? {
  papers = read("kind,document,item,quantity,{column}\n{kind},X,pen,1,\"{text}\"") catch e {
    expect e.file_line == 2 and e.message.starts_with("the {column} \"{tidy(text)}\" has a comma")
    return none
  }

  papers.lines[0].references.map(each => each.as_written)
}

test "a number with thousands is never read in pieces, wherever it stands" (above: u32) {
  number = (1000 + Int(above)).with_commas()
  for (before, after) in [("", ""), ("PO-", "/B"), ("A,B; ", ", C"), ("1,2;A line ", "")] {
    for kind in Kind.all {
      for other in Kind.all {
        expect named_by("{before}{number}{after}", kind.name, "{other.name}_ref") is none
      }
    }
  }
}

test "a comma separates two references unless it's between a digit and just three more" {
  digit = each("7", "\u{667}", "\u{ff17}")
  for first in ["1{digit}", "A{digit.repeat(4)}", "{digit}A", "1{digit} "] {
    for start in ["", " ", "B"] {
      for count in 1..=5 {
        for end in ["", "C", "-{digit}"] {
          second = "{start}{digit.repeat(count)}{end}"
          named = named_by("{first},{second}", "invoice", "order_ref")
          if first.ends_with(digit) and start.is_empty() and count == 3 {
            expect named is none
          } else {
            expect named == ["{first.trim()}", "{second.trim()}"]
          }
        }
      }
    }
  }
}

expect named_by("1\u{200b},2\u{200b}34", "invoice", "order_ref") is none
expect named_by(",234,,567,", "invoice", "order_ref") == ["234", "567"]

test "a price may be empty, and is ignored on a delivery row" {
  papers = read("""
    kind,document,item,quantity,Unit price
    order,A,pen,1, 4.5
    order,A,ink,1,
    delivery,D,pen,1,see invoice
    delivery,D,ink,1,3
    invoice,I,pen,1,0
    """)
  expect papers.lines.map(line => line.price) == [450, none, none, none, 0]
}

// Reads a row of one document for each cell, and says whether that leaves it paid.
fn paid_outcome(kind: Str, cells: [Str]) -> Text {
  rows = cells.map(text => "{kind},X,pen,1,{text}\n").join("")
  papers = read("kind,document,item,quantity,Paid\n{rows}") catch e {
    return "{e.file_line}: {e.message}"
  }

  if papers.documents[0].is_paid() { "paid" } else { "not paid" }
}

test paid_outcome {
  "invoice", [""]                     => "not paid"
  "invoice", ["No", "", "NO"]         => "not paid"
  "invoice", [" yEs "]                => "paid"
  "invoice", ["", "yes", "", "YES"]   => "paid"
  "invoice", ["yes", "", "no", "yes"] => "4: invoice X is already marked as paid"
  "invoice", ["no", "yes"]            => "3: invoice X is already marked as not paid"
  "invoice", ["yes", "Y"]             => `3: the paid should be yes, no or empty, not "Y"`
  "invoice", ["n/a"]                  => `2: the paid should be yes, no or empty, not "n/a"`
  "order", ["yes", "no", "?"]         => "not paid"
  "delivery", ["yes", "no", "?"]      => "not paid"
}
