// Lots of delivered units, the lines that each passes through, and what the papers say about that.
import ./ledger { Side }
import ./paperwork { Kind, Line }
import ./references {
  Relation, are_at_odds, are_named, differ_on_orders, relation, relation_by_orders, share_an_order,
}

// The lines that some delivered units pass through, by position.
pub data Chain { order: Size?, delivery: Size, invoice: Size? }

pub data Lot { chain: Chain, units: Int }

pub fn Chain.partner(self, side: Side) -> Size? {
  if side == :left { @order } else { @invoice }
}

pub fn Chain.with_partner(self, side: Side, partner: Size?) -> Chain {
  if side == :left { Chain { ..self, order: partner } } else { Chain { ..self, invoice: partner } }
}

// Returns the left and right ends of a delivery line's link.
pub fn ends(delivery: Size, side: Side, partner: Size) -> (Size, Size) {
  if side == :left { (partner, delivery) } else { (delivery, partner) }
}

pub fn Chain.has(self, line: Size) -> Bool {
  @order == line or @delivery == line or @invoice == line
}

pub fn Chain.is_within(self, lines: [Line]) -> Bool {
  @delivery < lines.size and (@order else 0) < lines.size and (@invoice else 0) < lines.size
}

pub spec fn units_through(lots: [Lot], line: Size) -> Int {
  lots.sum(lot => if lot.chain.has(line) { lot.units } else { 0 })
}

pub fn count_through(lots: [Lot], line: Size) -> Int {
  claim result == units_through(lots, line)

  lots.sum(lot => if lot.chain.has(line) { lot.units } else { 0 })
}

pub spec fn kind_on(side: Side) -> Kind {
  if side == :left { :order } else { :invoice }
}

// The partner is for the same item, in the column on that side, and no reference rules it out.
pub spec fn can_link(lines: [Line], delivery: Size, side: Side, partner: Size) -> Bool {
  delivery < lines.size
    and partner < lines.size
    and lines[partner].document.kind == kind_on(side)
    and lines[partner].item == lines[delivery].item
    and not are_at_odds(lines[delivery], lines[partner])
}

pub spec fn Chain.is_sound(self, lines: [Line]) -> Bool {
  @delivery < lines.size
    and lines[@delivery].document.kind == :delivery
    and (if @order is some(order) { can_link(lines, @delivery, :left, order) })
    and (if @invoice is some(invoice) { can_link(lines, @delivery, :right, invoice) })
}

// Every unit of a delivery line is in one lot, and no other line has more units in lots than it
// has.
pub spec fn accounts_for(lots: [Lot], at: Size, line: Line) -> Bool {
  units = units_through(lots, at)
  if line.document.kind == :delivery { units == line.quantity } else { units <= line.quantity }
}

pub spec fn fit(lots: [Lot], lines: [Line]) -> Bool {
  (every lot in lots { lot.units > 0 and lot.chain.is_sound(lines) })
    and every at, line in lines { accounts_for(lots, at, line) }
}

spec fn line_at(lines: [Line], position: Size?) -> Line? { try lines.get(try position) }

// The delivery line names its partner on this side, or is named by it.
pub spec fn Chain.is_named(self, side: Side, lines: [Line]) -> Bool {
  line_at(lines, @delivery) is some(delivery)
    and line_at(lines, @partner(side)) is some(partner)
    and are_named(delivery, partner)
}

// The link on this side is stated through a third document. Both its ends are named with the
// chain's third line, or there's no order line and both refer to the same order.
pub spec fn Chain.is_tied(self, side: Side, lines: [Line]) -> Bool {
  (some(delivery), some(invoice)) =
    (line_at(lines, @delivery), line_at(lines, @invoice)) else return false
  order = line_at(lines, @order) else return side == :right and share_an_order(delivery, invoice)
  are_named(order, invoice) and are_named(delivery, if side == :left { invoice } else { order })
}

// Named links are served first, and then all that are stated.
pub spec type Rank = named | stated

pub spec fn Chain.has_rank(self, side: Side, rank: Rank, lines: [Line]) -> Bool {
  @is_named(side, lines) or (rank == :stated and @is_tied(side, lines))
}

// Linking this chain to `partner` would give it a rank on this side that it doesn't have.
pub spec fn Chain.would_rise(self, side: Side, rank: Rank, partner: Size, lines: [Line]) -> Bool {
  can_link(lines, @delivery, side, partner)
    and not @has_rank(side, rank, lines)
    and @with_partner(side, partner).has_rank(side, rank, lines)
}

// Every unit of `partner` is on a link of this rank.
pub spec fn is_used_up(lots: [Lot], side: Side, rank: Rank, partner: Size, lines: [Line]) -> Bool {
  partner < lines.size
    and units_through(lots, partner) == lines[partner].quantity
    and every lot in lots {
      if lot.chain.partner(side) == partner { lot.chain.has_rank(side, rank, lines) }
    }
}

// Units only go without a link of this rank if others of that rank have used up the line for it.
pub spec fn serve_first(lots: [Lot], side: Side, rank: Rank, lines: [Line]) -> Bool {
  every lot in lots {
    every partner: Size {
      if lot.chain.would_rise(side, rank, partner, lines) {
        is_used_up(lots, side, rank, partner, lines)
      }
    }
  }
}

pub spec fn put_references_first(lots: [Lot], lines: [Line]) -> Bool {
  every side: Side {
    every rank: Rank { serve_first(lots, side, rank, lines) }
  }
}

// The invoice is for one order and the goods came for another, and a link that isn't named is to
// blame. If every link is named, it's the papers that contradict each other.
pub spec fn Chain.has_wrong_guess(self, lines: [Line]) -> Bool {
  (some(delivery), some(invoice)) =
    (line_at(lines, @delivery), line_at(lines, @invoice)) else return false
  match line_at(lines, @order) {
    some(order) => are_at_odds(order, invoice)
      and not (are_named(delivery, order) and are_named(delivery, invoice))
    none => differ_on_orders(delivery, invoice) and not are_named(delivery, invoice)
  }
}

pub spec fn Chain.has_guessed_invoice(self, lines: [Line]) -> Bool {
  @invoice is not none and not @has_rank(:right, :stated, lines)
}

// This chain's invoice is a guess. Yet the other chain's names this one's order and delivery note,
// and there has units of no order that it names. The code asks `would_displace` of this chain, and
// `displaceable_invoice` of the other.
pub spec fn Chain.displaces(self, other: Chain, lines: [Line]) -> Bool {
  @has_guessed_invoice(lines)
    and other.invoice is some(invoice)
    and can_link(lines, @delivery, :right, invoice)
    and @with_partner(:right, invoice).is_tied(:left, lines)
    and not other.is_tied(:left, lines)
    and not other.is_tied(:right, lines)
}

pub spec fn displace_nothing(lots: [Lot], lines: [Line]) -> Bool {
  every lot in lots {
    every other in lots { not lot.chain.displaces(other.chain, lines) }
  }
}

// If the units have no order line, this goes by the orders that their delivery line refers to.
pub fn Chain.order_to_invoice(self, lines: [Line]) -> Relation {
  invoice = @invoice else return :open
  order = @order else return relation_by_orders(lines[@delivery], lines[invoice])
  relation(lines[order], lines[invoice])
}

// What the references say about each pair of a chain's lines. A method that has the name of one of
// Chain's spec functions is the code that decides it.
pub type Evidence {
  order_link: Naming,
  invoice_link: Naming,
  pub readonly order_to_invoice: Relation,
}

// Whether the line at one end of a link names the other.
type Naming = named | unnamed | no_link

pub fn Chain.evidence(self, lines: [Line]) -> Evidence {
  claim every side: Side { result.is_named(side) == @is_named(side, lines) }
  claim every side: Side {
    if @partner(side) is not none { result.is_tied(side) == @is_tied(side, lines) }
  }

  claim result.has_wrong_guess() == @has_wrong_guess(lines)
  claim result.has_guessed_invoice() == @has_guessed_invoice(lines)

  Evidence {
    order_link: @naming(:left, lines),
    invoice_link: @naming(:right, lines),
    order_to_invoice: @order_to_invoice(lines),
  }
}

fn Chain.naming(self, side: Side, lines: [Line]) -> Naming {
  partner = @partner(side) else return :no_link
  if relation(lines[@delivery], lines[partner]) == :named { :named } else { :unnamed }
}

pub fn Evidence.is_named(self, side: Side) -> Bool {
  (if side == :left { @order_link } else { @invoice_link }) == :named
}

// Units with no order line have no link on the left. That side still counts as tied here if their
// invoice is named with the delivery line, and both refer to one order.
pub fn Evidence.is_tied(self, side: Side) -> Bool {
  @order_to_invoice == :named
    and if side == :left { @invoice_link == :named } else { @order_link != :unnamed }
}

pub fn Evidence.is_stated(self, side: Side) -> Bool { @is_named(side) or @is_tied(side) }

pub fn Evidence.has_wrong_guess(self) -> Bool {
  @order_to_invoice == :ruled_out and (@order_link == :unnamed or @invoice_link == :unnamed)
}

pub fn Evidence.has_guessed_invoice(self) -> Bool {
  @invoice_link == :unnamed and not @is_tied(:right)
}

// Whether the chain's invoice is a guess, though this other one names its order and delivery note.
pub fn Chain.would_displace(self, invoice: Size, lines: [Line]) -> Bool {
  claim result
    == (@has_guessed_invoice(lines) and @with_partner(:right, invoice).is_tied(:left, lines))

  order = @order else return false
  [order, @delivery].all(at => relation(lines[at], lines[invoice]) == :named)
    and @evidence(lines).has_guessed_invoice()
}

// Returns the chain's invoice, unless references tie it to the units' order.
pub fn Chain.displaceable_invoice(self, lines: [Line]) -> Size? {
  claim result == if @is_tied(:left, lines) or @is_tied(:right, lines) { none } else { @invoice }

  invoice = try @invoice
  evidence = @evidence(lines)
  if evidence.is_tied(:left) or evidence.is_tied(:right) { none } else { invoice }
}
