// Finds the units on unpaid invoices that a paid one may have paid for already. Links take no
// notice of payments, so a new invoice can take a paid one's units and leave it short, or on a
// cheaper order.
import ./allocation { Score, Share, point_if }
import ./chains { Chain, Lot }
import ./matching
import ./paperwork { DocumentKey, Line, Paperwork }
import ./references { refers_to, relation }
import ./tracing { Dashes, partner_seniority }

// Some of the units that an unpaid invoice line bills from an order line count toward `paid_line`.
pub data Repeat { invoice: Size, order: Size, paid_line: Size, units: Size }

pub spec fn Repeat.is_founded(self, papers: Paperwork) -> Bool {
  papers.lines.get(@invoice) is some(line) and papers.has_paid(@paid_line, line.item)
}

// `traced` is what tracing.trace returns. An item's repeats go in the order of their paid lines.
pub fn find(papers: Paperwork, traced: [Lot], dashes: Dashes) -> List<Repeat> {
  proved require every lot in traced { lot.units > 0 and lot.chain.is_sound(papers.lines) }
  claim every repeat in result { repeat.is_founded(papers) }

  lines = papers.lines
  paid =
    Set.of(papers.documents.filter(document => document.is_paid()).flat_map(each => each.lines))
  if paid.is_empty() { return [] }
  prove every line in paid {
    any document in papers.documents { document.paid == true and document.lines.has(line) }
  }

  lots_by_item = traced
    .filter(lot => lot.chain.order is not none)
    .group_by(lot => lines[lot.chain.delivery].item)
  var repeats = List<Repeat>()
  for item, item_lines in matching.positions_by_item(lines) {
    invariant every repeat in repeats { repeat.is_founded(papers) }

    paid_lines = item_lines.filter(line => paid.has(line))
    ordered = lots_by_item.get(item) else continue
    prove every line in paid_lines { papers.has_paid(line, item) }
    prove every lot in ordered { lines.get(lot.chain.delivery)?.item == item }
    repeats.append(find_for_item(papers, item_lines, paid_lines, ordered, dashes))
  }

  repeats
}

// `ordered` holds the item's units that were both ordered and delivered.
fn find_for_item(
  papers: Paperwork,
  item_lines: [Size],
  paid_lines: [Size],
  ordered: [Lot],
  dashes: Dashes,
) -> List<Repeat> {
  proved require every lot in ordered { lot.units > 0 and lot.chain.is_sound(papers.lines) }
  proved require every lot in ordered {
    every line in paid_lines { papers.has_paid(line, papers.lines[lot.chain.delivery].item) }
  }

  claim every repeat in result { repeat.is_founded(papers) }

  lines = papers.lines
  due = due_by_age(papers, ordered)
  others = ordered.filter(lot => not is_due(papers, lot.chain))
  billed = others.group_by(lot => lot.chain.invoice)
  in_doubt = paid_lines.map(line => is_in_doubt(lines[line], billed.get(line) else [], lines))
  if due.is_empty() or not in_doubt.has(true) { return [] }

  goods = Goods { lots: due + others, due_count: due.size }
  payers = List.filled_by(paid_lines.size, at => {
    own = OwnOrders(papers, lines[paid_lines[at]], item_lines)
    Payer { line: paid_lines[at], is_in_doubt: in_doubt[at], is_own: goods.came_for(own, lines) }
  })

  shares = allocation.allocate(
    paid_lines.map(line => Int(lines[line].quantity)),
    goods.lots.map(lot => lot.units),
    (payer, lot) => score(payers[payer], goods, lot, lines, dashes),
  )
  add_up(shares, paid_lines, due)
}

// Returns the lots that unpaid invoices bill, by the age of their invoice and then of their order.
fn due_by_age(papers: Paperwork, lots: [Lot]) -> List<Lot> {
  lots.filter(lot => is_due(papers, lot.chain)).sorted_by(lot => {
    (partner_seniority(papers, lot.chain.invoice), partner_seniority(papers, lot.chain.order))
  })
}

// The lots that an item's paid lines can be counted against. Those that are due come first, from
// the oldest to the newest.
type Goods { lots: List<Lot>, due_count: Size }

// Says of each lot whether it came for one of these orders.
fn Goods.came_for(self, orders: OwnOrders, lines: [Line]) -> List<Bool> {
  @lots.map(lot => lot.chain.order is some(order) and orders.has(lines[order]))
}

// A paid line. `is_own` says of each lot of the Goods whether it came for one of its own orders.
type Payer { line: Size, is_in_doubt: Bool, is_own: List<Bool> }

// Ranks counting a lot's units toward a paid line, or returns none if they can't count toward it. A
// line that isn't in doubt has the same goals, or one that is could push it off its orders and so
// free a duplicate.
fn score(payer: Payer, goods: Goods, lot: Size, lines: [Line], dashes: Dashes) -> Score<5>? {
  (paid, chain) = (lines[payer.line], goods.lots[lot].chain)
  is_linked = chain.invoice == payer.line

  // A line that isn't in doubt was paid for its linked units, whichever order they came for.
  is_own = payer.is_own[lot] or (is_linked and not payer.is_in_doubt)
  is_allowed =
    is_linked or (payer.is_in_doubt and is_own) or could_be_for(chain, paid, lines, dashes)
  if not is_allowed { return none }

  Score {
    goals: [
      // Count every unit that was paid for, since one that isn't counted can be paid again.
      1,

      // Keep to the line's own orders, so that another order's goods don't free its duplicate.
      point_if(is_own),

      // Among those, keep to its price, so that a dearer order's price isn't paid twice.
      point_if(is_own and covers_price(chain, paid, lines)),

      // Only then spare the unpaid invoices. A lot that isn't due scores the most, and of those
      // that are, the newest does.
      min(lot, goods.due_count),

      // Leave each paid line its linked units. This breaks ties over which one a hold names.
      point_if(is_linked),
    ],
  }
}

spec fn Repeat.is_among(self, paid_lines: [Size], due: [Lot]) -> Bool {
  paid_lines.has(@paid_line) and any lot in due { lot.chain.invoice == @invoice }
}

// Each share's demand is a position in `paid_lines`. Only the shares of `due` lots are repeats.
fn add_up(shares: [Share], paid_lines: [Size], due: [Lot]) -> List<Repeat> {
  claim every repeat in result { repeat.is_among(paid_lines, due) }

  var repeats = Map<(Size, Size, Size), Repeat>()
  for share in shares {
    invariant every _, repeat in repeats { repeat.is_among(paid_lines, due) }

    chain = due.get(share.supply)?.chain else continue
    (some(invoice), some(order)) = (chain.invoice, chain.order) else panic("it's due on an order")
    paid_line = paid_lines[share.demand]
    empty = Repeat { invoice, order, paid_line, units: 0 }
    repeats.get_or_insert((invoice, order, paid_line), empty).units += share.units
  }

  repeats.values()
}

// Whether a paid line is short, bills a surplus or overcharges. `billed` has its ordered units.
fn is_in_doubt(paid: Line, billed: [Lot], lines: [Line]) -> Bool {
  billed.sum(lot => lot.units) < paid.quantity
    or billed.any(lot => not covers_price(lot.chain, paid, lines))
}

// Whether a chain's order price is at least an invoice line's, or either is missing.
fn covers_price(chain: Chain, invoice: Line, lines: [Line]) -> Bool {
  order = chain.order else return false
  (some(agreed), some(charged)) = (lines[order].price, invoice.price) else return true
  agreed >= charged
}

// Whole orders and single order lines. If it's empty, any order is the paid line's own.
type OwnOrders { named: Set<(DocumentKey, Int?)> }

// They're the orders that the line names, or else those that its delivery notes name.
fn OwnOrders.new(papers: Paperwork, paid: Line, item_lines: [Size]) -> OwnOrders {
  lines = papers.lines
  if refers_to(paid, :order) { return OwnOrders { named: Set.of(orders_named_by(paid)) } }

  for_item = orders_on_notes(paid, item_lines, lines)
  if not for_item.is_empty() { return OwnOrders { named: for_item } }

  notes = paid.references.filter_map(reference => papers.find_document(reference.document))
  note_lines = notes.flat_map(note => papers.documents[note].lines)
  OwnOrders { named: orders_on_notes(paid, note_lines, lines) }
}

fn OwnOrders.has(self, order: Line) -> Bool {
  @named.is_empty()
    or @named.has((order.document, none))
    or @named.has((order.document, order.number))
}

fn orders_on_notes(paid: Line, among: [Size], lines: [Line]) -> Set<(DocumentKey, Int?)> {
  notes = among.filter(at => lines[at].kind() == :delivery and relation(lines[at], paid) == :named)
  Set.of(notes.flat_map(at => orders_named_by(lines[at])))
}

fn orders_named_by(line: Line) -> List<(DocumentKey, Int?)> {
  line.references
    .filter(reference => reference.document.kind == :order)
    .map(reference => (reference.document, reference.line_number))
}

fn is_due(papers: Paperwork, chain: Chain) -> Bool {
  chain.invoice is some(line) and not papers.documents[papers.document_of(line)].is_paid()
}

// Whether the references would let an invoice line bill a chain's units. An order that's only a
// guess doesn't rule that out, since the guess may have been different when the line was paid.
fn could_be_for(chain: Chain, invoice: Line, lines: [Line], dashes: Dashes) -> Bool {
  order = chain.order else return false
  match relation(lines[chain.delivery], invoice) {
    :named => true
    :open => relation(lines[order], invoice) != :ruled_out
      or dashes.are_on(chain.with_partner(:right, none))
    :ruled_out => false
  }
}
