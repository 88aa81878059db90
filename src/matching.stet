// Decides which order and which invoice each delivered unit belongs to.
import time
import ./allocation { Score }
import ./ledger { Ledger, Link, Side }
import ./paperwork { Line, Paperwork }
import ./references { Relation, relation, relation_by_orders }

// An invoice is often dated before its goods arrive, and an order is sometimes raised afterward.
const days_of_grace = 14

// One unit on a named link outweighs all the tied units that it could push aside.
const named_points = 1 << 50

// The lines that some delivered units pass through, by position.
pub data Chain { order: Size?, delivery: Size, invoice: Size? }

pub data Lot { chain: Chain, units: Int }

fn Chain.partner(self, side: Side) -> Size? {
  if side == :left { @order } else { @invoice }
}

fn Chain.with_partner(self, side: Side, partner: Size?) -> Chain {
  if side == :left { Chain { ..self, order: partner } } else { Chain { ..self, invoice: partner } }
}

// If the units have no order line, this goes by the orders that their delivery line refers to.
pub fn Chain.order_to_invoice(self, lines: [Line]) -> Relation {
  invoice = @invoice else return :open
  order = @order else return relation_by_orders(lines[@delivery], lines[invoice])
  relation(lines[order], lines[invoice])
}

// What the references say about a chain: whether its delivery line names or is named by each
// partner, and whether the partners agree.
type Evidence {
  names_order: Bool,
  names_invoice: Bool,
  has_order: Bool,
  order_to_invoice: Relation,
}

fn Chain.evidence(self, lines: [Line]) -> Evidence {
  delivery = lines[@delivery]
  Evidence {
    names_order: @order is some(order) and relation(delivery, lines[order]) == :named,
    names_invoice: @invoice is some(invoice) and relation(delivery, lines[invoice]) == :named,
    has_order: @order is not none,
    order_to_invoice: @order_to_invoice(lines),
  }
}

fn Evidence.is_named(self, side: Side) -> Bool {
  if side == :left { @names_order } else { @names_invoice }
}

// Whether the references tie the delivery line and its partner to the same third document.
fn Evidence.is_tied(self, side: Side) -> Bool {
  @order_to_invoice == :named and (@is_named(side.opposite()) or not @has_order)
}

// An invoice for one order can't take goods that came for another, unless every link is named. Then
// the papers contradict each other, and no guess is to blame.
fn Evidence.has_wrong_guess(self) -> Bool {
  @order_to_invoice == :ruled_out and not (@names_invoice and (@names_order or not @has_order))
}

// Returns the units whose partner on one side is this line.
fn units_with(lots: [Lot], side: Side, line: Size) -> Int {
  lots.sum(lot => if lot.chain.partner(side) == line { lot.units } else { 0 })
}

// `days` has the date of each line's document, counted from 1970.
type Matcher { lines: [Line], days: List<Int?> }

fn Matcher.new(papers: Paperwork) -> Matcher {
  epoch = time.date(Moment.epoch())
  days = List.filled_by(papers.lines.size, line => {
    papers.documents[papers.document_of(line)].date.map(date => time.days_between(epoch, date))
  })

  Matcher { lines: papers.lines, days }
}

// Divides every delivered unit into lots.
pub fn find_lots(papers: Paperwork) -> List<Lot> {
  matcher = Matcher(papers)
  var by_item = Map<Text, List<Size>>(), lots = List<Lot>()
  for at, line in papers.lines { by_item.get_or_insert(line.item, []).push(at) }
  for _, lines in by_item { lots.append(matcher.match_item(lines)) }
  lots
}

// Each side is matched twice, since what the papers state about one side depends on the other. The
// trial invoices show what order each delivery was probably for. The final ones can then be held to
// the goods that came for their own orders, and have the last word on any order that was a guess.
table Pass       | side: Side {
  trial_invoices | :right
  trial_orders   | :left
  final_invoices | :right
  final_orders   | :left
}

fn Matcher.match_item(self, lines: [Size]) -> List<Lot> {
  // Undated lines come last.
  oldest_first = lines.sorted_by(line => @days[line] else Int.max_value())
  orders = oldest_first.filter(line => @lines[line].kind() == :order)
  invoices = oldest_first.filter(line => @lines[line].kind() == :invoice)
  deliveries = oldest_first.filter(line => @lines[line].kind() == :delivery).map(delivery => {
    Lot { chain: Chain { order: none, delivery, invoice: none }, units: @lines[delivery].quantity }
  })

  trial = @attach(deliveries, :trial_invoices, invoices)
  ordered = @attach(trial, :trial_orders, orders, favored: @awaited_orders(trial, orders, invoices))
  billed = @attach(without_invoices(ordered), :final_invoices, invoices)
  @settle_orders(billed, orders)
}

// Chooses the orders again, except where a delivery line names its order or is named by it.
fn Matcher.settle_orders(self, lots: [Lot], orders: [Size]) -> List<Lot> {
  settled = lots.filter(lot => lot.chain.evidence(@lines).names_order)
  unsettled = lots.filter(lot => not lot.chain.evidence(@lines).names_order)
  settled + @attach(unsettled, :final_orders, orders, settled: settled)
}

// Returns the orders that are named by an invoice line that the trial left short. If a delivery
// could as well be for one of those, that line may be matched after all.
fn Matcher.awaited_orders(self, trial: [Lot], orders: [Size], invoices: [Size]) -> List<Size> {
  short = invoices.filter(invoice => units_with(trial, :right, invoice) < @lines[invoice].quantity)

  orders.filter(order => short.any(invoice => @is_named(order, invoice)))
}

// Splits the lots among the candidates for one side. What finds no partner stays as a lot. The
// `settled` lots have already taken some of the candidates' units.
fn Matcher.attach(
  self,
  lots: [Lot],
  pass: Pass,
  candidates: [Size],
  favored: [Size] = [],
  settled: [Lot] = [],
) -> List<Lot> {
  is_favored = candidates.map(line => favored.has(line))
  shares = allocation.allocate(
    lots.map(lot => lot.units),
    candidates.map(line => @lines[line].quantity - units_with(settled, pass.side, line)),
    (lot, candidate) => @score(lots[lot].chain, pass, candidates[candidate], is_favored[candidate]),
  )

  var parts = List<Lot>(), next = 0
  for at, lot in lots {
    var rest = lot.units
    while shares.get(next) is some(share) and share.demand == at {
      chain = lot.chain.with_partner(pass.side, candidates[share.supply])
      parts.push(Lot { chain, units: share.units })
      rest -= share.units
      next += 1
    }

    if rest > 0 {
      parts.push(Lot { chain: lot.chain.with_partner(pass.side, none), units: rest })
    }
  }

  parts
}

fn without_invoices(lots: [Lot]) -> List<Lot> {
  var merged = Map<Chain, Int>()
  for lot in lots {
    merged.get_or_insert(lot.chain.with_partner(:right, none), 0) += lot.units
  }

  merged.map((chain, units) => Lot { chain, units })
}

// Ranks a partner for one side of a chain, or returns none if the references forbid it.
fn Matcher.score(self, before: Chain, pass: Pass, partner: Size, is_favored: Bool) -> Score<7>? {
  side = pass.side
  if relation(@lines[before.delivery], @lines[partner]) == :ruled_out { return none }
  evidence = before.with_partner(side, partner).evidence(@lines)
  if evidence.has_wrong_guess() and not may_overrule(pass, evidence.names_invoice) { return none }

  (left, right) = ends(before.delivery, side, partner)
  Score {
    goals: [
      named_points * point_if(evidence.is_named(side)) + point_if(evidence.is_tied(side)),
      // A guessed order gives way to a reference, but not to make room for another guess.
      -point_if(side == :right and evidence.has_wrong_guess()),
      1,  // Any match is better than a stub.
      points_for(evidence.order_to_invoice),
      point_if(@is_in_sequence(left, right)),
      point_if(is_favored or before.partner(side) == partner),
      point_if(@lines[left].quantity == @lines[right].quantity),
    ],
  }
}

fn point_if(is_met: Bool) -> Int {
  if is_met { 1 } else { 0 }
}

table points_for(agreement: Relation) -> Int {
  :named     => 1
  :open      => 0
  :ruled_out => -1
}

fn ends(delivery: Size, side: Side, partner: Size) -> (Size, Size) {
  if side == :left { (partner, delivery) } else { (delivery, partner) }
}

// Whether a pass may make a chain that has a wrong guess, because the next pass replaces that
// guess.
table may_overrule(pass: Pass, names_invoice: Bool) -> Bool {
  :trial_orders   | false => true
  :final_invoices | true  => true
  _               | _     => false
}

fn Matcher.is_named(self, a: Size, b: Size) -> Bool { relation(@lines[a], @lines[b]) == :named }

fn Matcher.is_in_sequence(self, left: Size, right: Size) -> Bool {
  (some(first), some(second)) = (@days[left], @days[right]) else return true
  second + days_of_grace >= first
}

// Adds the lots up into links between lines.
pub fn to_ledger(papers: Paperwork, lots: [Lot]) -> Ledger {
  var totals = Map<(Size, Size, Bool), Int>()
  for lot in lots {
    evidence = lot.chain.evidence(papers.lines)
    for side in Side.all {
      partner = lot.chain.partner(side) else continue
      (left, right) = ends(lot.chain.delivery, side, partner)
      is_stated = evidence.is_named(side) or evidence.is_tied(side)
      totals.get_or_insert((left, right, is_stated), 0) += lot.units
    }
  }

  var result = Ledger(papers)
  for (left, right, is_stated), units in totals {
    result.add(Link { left, right, units, is_stated })
  }

  result
}
