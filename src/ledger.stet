// The record of which units are linked and which aren't. The matcher only proposes links, and the
// claims here hold whatever it proposes.
import ./paperwork { Kind, Line, Paperwork, Quantity }

// A delivery line faces the orders on its left, and the invoices on its right.
pub type Side = left | right

// `left` and `right` are positions of lines. A link that isn't stated is inferred.
pub data Link { left: Size, right: Size, units: Quantity, is_stated: Bool }

pub fn Link.basis(self) -> Text {
  if @is_stated { "stated" } else { "inferred" }
}

pub fn Link.describe(self, papers: Paperwork) -> Text {
  "{papers.lines[@left].item}: {@units.with_commas()} from {papers.line_name(@left)} "
    + "to {papers.line_name(@right)} ({@basis()})"
}

pub table Gap   | label: Str {
  not_delivered | "not delivered"
  not_ordered   | "not ordered"
  not_billed    | "not billed"
  never_arrived | "billed, never arrived"
}

// What it means for units to be unmatched. It's none for a side that faces no column.
table gap_at(kind: Kind, side: Side) -> Gap? {
  :order    | :left  => none
  :order    | :right => :not_delivered
  :delivery | :left  => :not_ordered
  :delivery | :right => :not_billed
  :invoice  | :left  => :never_arrived
  :invoice  | :right => none
}

pub data Stub { gap: Gap, units: Quantity }

pub fn Stub.label(self) -> Text { "{@units.with_commas()} {@gap.label}" }

pub spec fn linked_on_left(links: [Link], line: Int) -> Int {
  links.sum(link => if link.right == line { link.units } else { 0 })
}

pub spec fn linked_on_right(links: [Link], line: Int) -> Int {
  links.sum(link => if link.left == line { link.units } else { 0 })
}

pub type Ledger {
  pub readonly papers: Paperwork,
  pub readonly links: List<Link>,
  unmatched_left: List<Quantity>,
  unmatched_right: List<Quantity>,
}
  claim @unmatched_left.size == @papers.lines.size, @unmatched_right.size == @papers.lines.size
  // Each line's linked and unmatched units add up exactly to its quantity.
  claim every at, line in @papers.lines {
    linked_on_left(@links, at) + @unmatched_left[at] == line.quantity
      and linked_on_right(@links, at) + @unmatched_right[at] == line.quantity
  }
  // A link carries something, and joins lines for one item in neighboring columns.
  claim every link in @links {
    link.units > 0
      and link.left < @papers.lines.size
      and link.right < @papers.lines.size
      and @papers.lines[link.left].item == @papers.lines[link.right].item
      and Int(@papers.lines[link.left].document.kind) + 1
        == Int(@papers.lines[link.right].document.kind)
  }

// No unit is matched twice: a line's links never carry more units than it has.
pub proof fn no_unit_is_matched_twice(ledger: Ledger, line: Size) {
  require line < ledger.papers.lines.size
  claim linked_on_left(ledger.links, line) <= ledger.papers.lines[line].quantity
  claim linked_on_right(ledger.links, line) <= ledger.papers.lines[line].quantity
}

pub fn Ledger.new(take papers: Paperwork) -> Ledger {
  claim result.links.is_empty() and identical(result.papers, old papers)

  quantities = papers.lines.map(line => line.quantity)
  Ledger { papers, links: [], unmatched_left: quantities, unmatched_right: quantities }
}

pub fn can_join(left: Line, right: Line) -> Bool {
  left.item == right.item and Int(left.kind()) + 1 == Int(right.kind())
}

pub fn Ledger.can_add(self, link: Link) -> Bool {
  link.left < @papers.lines.size
    and link.right < @papers.lines.size
    and can_join(@papers.lines[link.left], @papers.lines[link.right])
    and 0 < link.units <= min(@unmatched_right[link.left], @unmatched_left[link.right])
}

pub fn Ledger.add(edit self, link: Link) {
  // Callers prove this. It's also checked, for the sake of builds that skip the proofs.
  require @can_add(link)
  proved require @can_add(link)
  claim @links == old @links + [link] and identical(@papers, old @papers)

  @unmatched_right[link.left] -= link.units
  @unmatched_left[link.right] -= link.units
  @links.push(link)
}

// Returns the units that hang unmatched on one side of a line, if there are any.
pub fn Ledger.stub(self, line: Size, side: Side) -> Stub? {
  require line < @papers.lines.size
  spec kind = @papers.lines[line].document.kind
  spec quantity = @papers.lines[line].quantity
  spec hanging = if result is some(stub) { stub.units } else { 0 }
  claim if side == :left and kind != :order { linked_on_left(@links, line) + hanging == quantity }
  claim if side == :right and kind != :invoice {
    linked_on_right(@links, line) + hanging == quantity
  }

  claim if (side == :left and kind == :order) or (side == :right and kind == :invoice) {
    result is none
  }

  // Whatever is billed and has no delivery is called that, and nothing else is.
  claim if result is some(stub) {
    stub.units > 0 and (stub.gap == :never_arrived) == (kind == :invoice)
  }

  gap = try gap_at(@papers.lines[line].kind(), side)
  units = if side == :left { @unmatched_left[line] } else { @unmatched_right[line] }
  if units == 0 { return none }
  Stub { gap, units }
}

// A line's units that have this gap, worked out from the links alone.
pub spec fn Ledger.lacking(self, at: Int, gap: Gap) -> Int {
  line = @papers.lines.get(at) else return 0
  match (line.document.kind, gap) {
    (:order, :not_delivered) | (:delivery, :not_billed) =>
      line.quantity - linked_on_right(@links, at)
    (:delivery, :not_ordered) | (:invoice, :never_arrived) =>
      line.quantity - linked_on_left(@links, at)
    else => 0
  }
}

pub fn Ledger.stubs(self, line: Size) -> List<Stub> {
  require line < @papers.lines.size
  claim every stub in result { stub.units > 0 and stub.units == @lacking(line, stub.gap) }
  claim every gap: Gap {
    result.count(stub => stub.gap == gap) == if @lacking(line, gap) == 0 { 0 } else { 1 }
  }

  var stubs = List<Stub>()
  if @stub(line, :left) is some(stub) { stubs.push(stub) }
  if @stub(line, :right) is some(stub) { stubs.push(stub) }
  stubs
}

// Returns the units of the whole paperwork that are unmatched in this way.
pub fn Ledger.total(self, gap: Gap) -> Int {
  claim result == range_list(0, @papers.lines.size).sum(line => @lacking(line, gap))

  var total = 0
  for line in 0..@papers.lines.size {
    invariant total == range_list(0, line).sum(done => @lacking(done, gap))

    stubs = @stubs(line)
    if stubs.first_where(stub => stub.gap == gap) is some(stub) { total += stub.units }
  }

  total
}
