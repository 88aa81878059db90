// Reads document lines from CSV. README.md describes the columns.
import csv
import time
import unicode
import ./money { Price }
import ./paperwork { Clash, DocumentKey, Kind, Paperwork, Quantity, Reference, Row }

// A mistake in the input, and the line of the file that it is on.
pub data Mistake { file_line: Int, message: Text }

const required_columns: List<Text> = ["kind", "document", "item", "quantity"]

const optional_columns: List<Text> = [
  "line", "date", "description", "unit_price", "paid", "order_ref", "delivery_ref", "invoice_ref",
]

const words_for_no_reference: List<Text> = ["n/a", "#n/a", "na", "none", "-", "–", "—"]

// Adds the lines in `text`, and returns the names of the columns that it didn't know. With
// `needs_prices`, an invoice row that has no price is a mistake.
pub fn read_into(edit papers: Paperwork, text: Str, needs_prices: Bool = false) -> List<Text> {
  read_rows(edit papers, text, needs_prices) catch csv.ParseError(error) {
    fail Mistake { file_line: error.line, message: "{error.kind.message()}" }
  }
}

fn read_heading(text: Str) -> csv.Reader {
  var reader = csv.named_reader(text, csv.guess_separator(text))
  reader.rename_columns(name => tidy(name).lower_ascii().replace(" ", "_"))
  for name in required_columns {
    if not reader.names.has(name) {
      fail Mistake { file_line: 1, message: "there's no {name} column" }
    }
  }

  reader
}

fn read_rows(edit papers: Paperwork, text: Str, needs_prices: Bool) -> List<Text> {
  var reader = read_heading(text)
  earlier = Set.of(papers.lines.map(line => (line.document, line.item, line.quantity)))
  while reader.next() {
    if is_blank_row(reader) { continue }
    row = read_row(reader)
    if needs_prices and row.kind == :invoice and row.price is none {
      fail mistake(reader, "--pay needs a unit_price on every invoice row")
    }

    // Exports often overlap, and without a number a repeat would pass for one more line.
    if row.line_number is none
        and earlier.has((DocumentKey(row.kind, row.document), row.item, row.quantity)) {
      fail mistake(
        reader,
        "an earlier file has {row.quantity} of {row.item} on {row.kind.noun} {row.document} too. "
          + "If this is another line, give it a line number",
      )
    }

    papers.add(row) catch clash { fail mistake(reader, describe(clash, row)) }
  }

  reader.names.filter(
    name => not (name.is_empty() or required_columns.has(name) or optional_columns.has(name))
  )
}

// A spreadsheet's formula may fill a reference column with #N/A below the last line.
fn is_blank_row(reader: csv.Reader) -> Bool {
  for at, column in reader.names {
    text = tidy(reader.row[at])
    holds_references = Kind.all.any(kind => column == reference_column(kind))
    is_blank = if holds_references { reference_entries(text).is_empty() } else { text.is_empty() }
    if not is_blank { return false }
  }

  true
}

fn describe(clash: Clash, row: Row) -> Text {
  match clash {
    :repeated_line(number) => "{row.kind.noun} {row.document} already has a line {number}"
    :other_date(date) => "{row.kind.noun} {row.document} is already dated {date}"
    :other_paid(true) => "{row.kind.noun} {row.document} is already marked as paid"
    :other_paid(false) => "{row.kind.noun} {row.document} is already marked as not paid"
  }
}

fn read_row(reader: csv.Reader) -> Row {
  kind = Kind.from_name(cell(reader, "kind").lower_ascii())
    else fail unreadable(reader, "kind", "order, delivery or invoice")
  quantity = parse_quantity(cell(reader, "quantity"))
    else fail unreadable(reader, "quantity", "a whole number from 0 to {paperwork.max_quantity}")

  Row {
    kind,
    document: required_cell(reader, "document"),
    date: read_date(reader),
    line_number: read_line_number(reader),
    item: required_cell(reader, "item"),
    description: cell(reader, "description"),
    quantity,
    price: read_price(reader, kind),
    paid: read_paid(reader, kind),
    references: read_references(reader, kind),
  }
}

fn read_date(reader: csv.Reader) -> time.Date? {
  text = cell(reader, "date")
  if text.is_empty() { return none }
  date = time.Date.read(text) else fail unreadable(reader, "date", "a date such as 2027-01-31")
  date
}

fn read_line_number(reader: csv.Reader) -> Int? {
  text = cell(reader, "line")
  if text.is_empty() { return none }
  number = parse_whole(text) else fail unreadable(reader, "line", "a whole number")
  number
}

fn read_price(reader: csv.Reader, kind: Kind) -> Price? {
  text = cell(reader, "unit_price")
  if kind == :delivery or text.is_empty() { return none }
  price = money.parse_price(text)
    else fail unreadable(reader, "unit_price", "a price such as 4.50, from 0 to 999999999.99")
  price
}

fn read_paid(reader: csv.Reader, kind: Kind) -> Bool? {
  if kind != :invoice { return none }
  match cell(reader, "paid").lower_ascii() {
    "" => none
    "yes" => true
    "no" => false
    else => fail unreadable(reader, "paid", "yes, no or empty")
  }
}

fn read_references(reader: csv.Reader, own_kind: Kind) -> List<Reference> {
  var references = List<Reference>()
  for kind in Kind.all {
    column = reference_column(kind)
    text = cell(reader, column)
    if has_thousands_comma(text) {
      fail mistake(
        reader,
        "the {column} \"{text}\" has a comma that may be part of a number. "
          + "If it is, drop the comma. If not, use a semicolon",
      )
    }

    for entry in reference_entries(text) {
      if kind == own_kind {
        fail mistake(reader, "one {kind.noun} can't refer to another, so leave {column} empty")
      }

      references.push_unique(parse_reference(kind, entry))
    }
  }

  references
}

fn reference_column(kind: Kind) -> Text { "{kind.name}_ref" }

// Nobody can tell whether 1,234 is one number or two.
fn has_thousands_comma(text: Str) -> Bool {
  var follows_digit = false
  for part in text.split(',') {
    chars = part.char_list()
    leading_digits = chars.find_where(char => not unicode.is_digit(char)) else chars.size
    if follows_digit and leading_digits == 3 { return true }
    follows_digit = chars.last() is some(last) and unicode.is_digit(last)
  }

  false
}

// Returns the entries of a cell's list that refer to something.
fn reference_entries(text: Str) -> List<Text> {
  entries: List<Text> = text.replace(",", ";").split(';').map(part => "{part.trim()}")
  entries.filter(entry => not (entry.is_empty() or words_for_no_reference.has(entry.lower_ascii())))
}

// Reads "PO-7" or "PO-7 line 2".
fn parse_reference(kind: Kind, text: Str) -> Reference {
  if text.cut_last(' ') is (rest, some(digits))
      and rest.cut_last(' ') is (number, some(word))
      and word.equals_no_case_ascii("line")
      and parse_whole(digits) is some(line_number) {
    return Reference { document: DocumentKey(kind, number), line_number, as_written: text }
  }

  Reference { document: DocumentKey(kind, text), line_number: none, as_written: text }
}

// Spreadsheets often write 12 as 12.00. But 12.000 is twelve thousand in much of the world, so it
// isn't guessed at.
fn parse_quantity(text: Str) -> Quantity? {
  whole = text.strip_suffix(".00") else text.strip_suffix(".0") else text
  Quantity.of(try parse_whole(whole))
}

fn parse_whole(text: Str) -> Int? { Int.of(try text.to_u64()) }

// An optional column that isn't there reads as empty.
fn cell(reader: csv.Reader, column: Str) -> Text { tidy(reader.get(column) else "") }

fn required_cell(reader: csv.Reader, column: Str) -> Text {
  text = cell(reader, column)
  if text.is_empty() { fail mistake(reader, "the {column} is empty") }
  text
}

// Removes differences that nobody can see, and characters that are unsafe to print.
fn tidy(text: Str) -> Text {
  visible = unicode.split_where(text, unicode.is_default_ignorable).join("")
  words = unicode.split_where(visible, c => c.is_space() or c.is_unsafe_to_print())
  unicode.nfc(words.filter(word => not word.is_empty()).join(" "))
}

fn unreadable(reader: csv.Reader, column: Str, expected: Str) -> Mistake {
  mistake(reader, "the {column} should be {expected}, not \"{cell(reader, column)}\"")
}

fn mistake(reader: csv.Reader, message: Str) -> Mistake {
  Mistake { file_line: reader.line, message }
}
