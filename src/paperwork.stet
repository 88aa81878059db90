// The orders, delivery notes and invoices, as the buyer supplied them.
import time
import unicode
import ./money { Price }

// The cases are in the order of the picture's columns.
pub table Kind | noun: Str {
  order        | "order"
  delivery     | "delivery note"
  invoice      | "invoice"
}

// The limit only keeps totals far from overflow.
pub const max_quantity = 999_999_999_999

pub type Quantity = Int where 0 <= it <= max_quantity

// An order and an invoice may have the same number, and "po-1" is the same order as "PO-1".
pub data DocumentKey { kind: Kind, folded_number: Text }

pub fn DocumentKey.new(kind: Kind, number: Str) -> DocumentKey {
  DocumentKey { kind, folded_number: unicode.name_key(number) }
}

// Names a document, or one line of it. The document may not have been supplied.
pub data Reference { document: DocumentKey, line_number: Int?, as_written: Text }

pub data Line {
  document: DocumentKey,
  number: Int,
  item: Text,
  description: Text,
  quantity: Quantity,
  price: Price?,
  references: List<Reference>,
}

pub fn Line.kind(self) -> Kind { @document.kind }

pub fn Line.billed_price(self) -> Price? {
  if @kind() == :invoice { @price } else { none }
}

// `lines` holds positions in the Paperwork's `lines`. `paid` is none if no row says yes or no.
pub data Document { kind: Kind, number: Text, date: time.Date?, paid: Bool?, lines: List<Size> }

pub fn Document.is_paid(self) -> Bool { @paid == true }

// One row of the input. A row with no line number is numbered by its place in its document.
pub data Row {
  kind: Kind,
  document: Text,
  date: time.Date? = none,
  line_number: Int? = none,
  item: Text,
  description: Text = "",
  quantity: Quantity,
  price: Price? = none,
  paid: Bool? = none,
  references: List<Reference> = [],
}

pub type Clash = repeated_line(Int) | other_date(time.Date) | other_paid(Bool)

// Everywhere else, a line or a document is known by its position in these lists.
pub type Paperwork {
  pub readonly documents: List<Document> = [],
  pub readonly lines: List<Line> = [],
  document_by_key: Map<DocumentKey, Size> = Map(),
  line_by_number: Map<(DocumentKey, Int), Size> = Map(),
}

pub fn Paperwork.new() -> Paperwork { Paperwork {} }

pub fn Paperwork.add(edit self, row: Row) {
  // A row that's accepted becomes one more line, just as it was given.
  claim (old @lines).is_prefix_of(@lines),
    @lines.size == old @lines.size + if succeeds { 1 } else { 0 }
  claim if succeeds {
    @lines.last() is some(line)
      and line.document.kind == row.kind
      and line.item == row.item
      and line.quantity == row.quantity
      and line.price == row.price
      and line.references == row.references
  }

  key = DocumentKey(row.kind, row.document)
  position = @document_by_key.get_or_insert(key, @documents.size)
  if position == @documents.size {
    @documents.push(Document {
      kind: row.kind,
      number: row.document,
      date: none,
      paid: none,
      lines: [],
    })
  }

  edit document = @documents[position]
  number = row.line_number else (document.lines.size + 1)
  if @line_by_number.has((key, number)) { fail Clash.repeated_line(number) }
  if row.date is some(date) {
    if document.date is some(earlier) and earlier != date { fail Clash.other_date(earlier) }
    document.date = date
  }

  if row.paid is some(paid) {
    if document.paid is some(earlier) and earlier != paid { fail Clash.other_paid(earlier) }
    document.paid = paid
  }

  document.lines.push(@lines.size)
  @line_by_number[(key, number)] = @lines.size
  @lines.push(Line {
    document: key,
    number,
    item: row.item,
    description: row.description,
    quantity: row.quantity,
    price: row.price,
    references: row.references,
  })
}

// Returns the position of the document that a line is on.
pub fn Paperwork.document_of(self, line: Size) -> Size {
  @document_by_key.get(@lines[line].document) else panic("every line was added to a document")
}

// Returns the date of a line's document, in days from 1970.
pub fn Paperwork.day_of(self, line: Size) -> i32? {
  date = try @documents[@document_of(line)].date
  i32(time.days_between(epoch, date))
}

const epoch = time.date(Moment.epoch())

// A key that sorts lines oldest first. Undated lines count as the newest, and lines of one date go
// in the order given.
pub fn seniority(day: i32?, line: Size) -> (Int, Int) { (day else i32.max_value(), line) }

// The line at this position is for the item, and is on a paid invoice.
pub spec fn Paperwork.has_paid(self, at: Size, item: Str) -> Bool {
  @lines.get(at)?.item == item
    and any document in @documents { document.paid == true and document.lines.has(at) }
}

pub fn Paperwork.find_document(self, key: DocumentKey) -> Size? { try @document_by_key.get(key) }

pub fn Paperwork.find_line(self, key: DocumentKey, number: Int) -> Size? {
  try @line_by_number.get((key, number))
}

// Returns the number of a line's document, after its kind if another kind has that number too.
pub fn Paperwork.document_name(self, line: Size) -> Text {
  key = @lines[line].document
  number = @documents[@document_of(line)].number
  namesakes = Kind.all.count(kind => @document_by_key.has(DocumentKey { ..key, kind }))
  if namesakes > 1 { "{key.kind.noun} {number}" } else { number }
}

// Returns a name such as "PO-7 line 2".
pub fn Paperwork.line_name(self, line: Size) -> Text {
  "{@document_name(line)} line {@lines[line].number}"
}
