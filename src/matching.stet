// Decides which order and which invoice each delivered unit belongs to.
import time
import ./allocation { Score }
import ./chains { Chain, Lot }
import ./ledger { Ledger, Link, Side }
import ./paperwork { Line, Paperwork }
import ./references { Relation, relation }

// An invoice is often dated before its goods arrive, and an order is sometimes raised afterward.
const days_of_grace = 14

// One unit on a named link outweighs all the tied units that it could push aside.
const named_points = 1 << 50

// `days` has the date of each line's document, counted from 1970.
type Matcher { lines: [Line], days: List<Int?> }

fn Matcher.new(papers: Paperwork) -> Matcher {
  epoch = time.date(Moment.epoch())
  days = List.filled_by(papers.lines.size, line => {
    papers.documents[papers.document_of(line)].date.map(date => time.days_between(epoch, date))
  })

  Matcher { lines: papers.lines, days }
}

// Divides every delivered unit into lots.
pub fn find_lots(papers: Paperwork) -> List<Lot> {
  matcher = Matcher(papers)
  var by_item = Map<Text, List<Size>>(), lots = List<Lot>()
  for at, line in papers.lines { by_item.get_or_insert(line.item, []).push(at) }
  for _, lines in by_item { lots.append(matcher.match_item(lines)) }
  lots
}

// Each side is matched twice, since what the papers state about one side depends on the other. The
// trial invoices show what order each delivery was probably for. The final ones can then be held to
// the goods that came for their own orders, and have the last word on any order that was a guess.
table Pass       | side: Side {
  trial_invoices | :right
  trial_orders   | :left
  final_invoices | :right
  final_orders   | :left
}

fn Matcher.match_item(self, lines: [Size]) -> List<Lot> {
  // Undated lines come last.
  oldest_first = lines.sorted_by(line => @days[line] else Int.max_value())
  orders = oldest_first.filter(line => @lines[line].kind() == :order)
  invoices = oldest_first.filter(line => @lines[line].kind() == :invoice)
  deliveries = oldest_first.filter(line => @lines[line].kind() == :delivery).map(delivery => {
    Lot { chain: Chain { order: none, delivery, invoice: none }, units: @lines[delivery].quantity }
  })

  trial = @attach(deliveries, :trial_invoices, invoices)
  ordered = @attach(trial, :trial_orders, orders, favored: @awaited_orders(trial, orders, invoices))
  billed = @attach(without_invoices(ordered), :final_invoices, invoices)
  @settle_orders(billed, orders)
}

// Chooses the orders again, except where a delivery line names its order or is named by it.
fn Matcher.settle_orders(self, lots: [Lot], orders: [Size]) -> List<Lot> {
  settled = lots.filter(lot => @has_named_order(lot.chain))
  unsettled = lots.filter(lot => not @has_named_order(lot.chain))
  settled + @attach(unsettled, :final_orders, orders, settled: settled)
}

// Returns the orders that are named by an invoice line that the trial left short. If a delivery
// could as well be for one of those, that line may be matched after all.
fn Matcher.awaited_orders(self, trial: [Lot], orders: [Size], invoices: [Size]) -> List<Size> {
  short =
    invoices.filter(invoice => chains.count_through(trial, invoice) < @lines[invoice].quantity)

  orders.filter(order => short.any(invoice => @is_named(order, invoice)))
}

// Splits the lots among the candidates for one side. What finds no partner stays as a lot. The
// `settled` lots have already taken some of the candidates' units.
fn Matcher.attach(
  self,
  lots: [Lot],
  pass: Pass,
  candidates: [Size],
  favored: [Size] = [],
  settled: [Lot] = [],
) -> List<Lot> {
  is_favored = candidates.map(line => favored.has(line))
  shares = allocation.allocate(
    lots.map(lot => lot.units),
    candidates.map(line => @lines[line].quantity - chains.count_through(settled, line)),
    (lot, candidate) => @score(lots[lot].chain, pass, candidates[candidate], is_favored[candidate]),
  )

  var parts = List<Lot>(), next = 0
  for at, lot in lots {
    var rest = lot.units
    while shares.get(next) is some(share) and share.demand == at {
      chain = lot.chain.with_partner(pass.side, candidates[share.supply])
      parts.push(Lot { chain, units: share.units })
      rest -= share.units
      next += 1
    }

    if rest > 0 {
      parts.push(Lot { chain: lot.chain.with_partner(pass.side, none), units: rest })
    }
  }

  parts
}

fn without_invoices(lots: [Lot]) -> List<Lot> {
  var merged = Map<Chain, Int>()
  for lot in lots {
    merged.get_or_insert(lot.chain.with_partner(:right, none), 0) += lot.units
  }

  merged.map((chain, units) => Lot { chain, units })
}

// Ranks a partner for one side of a chain, or returns none if the references forbid it.
fn Matcher.score(self, before: Chain, pass: Pass, partner: Size, is_favored: Bool) -> Score<7>? {
  side = pass.side
  if relation(@lines[before.delivery], @lines[partner]) == :ruled_out { return none }
  evidence = before.with_partner(side, partner).evidence(side, @lines)
  if evidence.has_wrong_guess and not may_overrule(pass, evidence.is_invoice_named) { return none }

  (left, right) = ends(before.delivery, side, partner)
  Score {
    goals: [
      named_points * point_if(evidence.is_named) + point_if(evidence.is_tied),
      // A guessed order gives way to a reference, but not to make room for another guess.
      -point_if(side == :right and evidence.has_wrong_guess),
      1,  // Any match is better than a stub.
      points_for(evidence.order_to_invoice),
      point_if(@is_in_sequence(left, right)),
      point_if(is_favored or before.partner(side) == partner),
      point_if(@lines[left].quantity == @lines[right].quantity),
    ],
  }
}

fn point_if(is_met: Bool) -> Int {
  if is_met { 1 } else { 0 }
}

table points_for(agreement: Relation) -> Int {
  :named     => 1
  :open      => 0
  :ruled_out => -1
}

fn ends(delivery: Size, side: Side, partner: Size) -> (Size, Size) {
  if side == :left { (partner, delivery) } else { (delivery, partner) }
}

// Whether a pass may make a chain that has a wrong guess, because the next pass replaces that
// guess.
table may_overrule(pass: Pass, is_invoice_named: Bool) -> Bool {
  :trial_orders   | false => true
  :final_invoices | true  => true
  _               | _     => false
}

fn Matcher.is_named(self, a: Size, b: Size) -> Bool { relation(@lines[a], @lines[b]) == :named }

fn Matcher.has_named_order(self, chain: Chain) -> Bool {
  claim result == chain.is_named(:left, @lines)

  chain.order is some(order) and @is_named(chain.delivery, order)
}

fn Matcher.is_in_sequence(self, left: Size, right: Size) -> Bool {
  (some(first), some(second)) = (@days[left], @days[right]) else return true
  second + days_of_grace >= first
}

// Adds the lots up into links between lines.
pub fn to_ledger(papers: Paperwork, lots: [Lot]) -> Ledger {
  var totals = Map<(Size, Size, Bool), Int>()
  for lot in lots {
    for side in Side.all {
      partner = lot.chain.partner(side) else continue
      (left, right) = ends(lot.chain.delivery, side, partner)
      evidence = lot.chain.evidence(side, papers.lines)
      is_stated = evidence.is_named or evidence.is_tied
      totals.get_or_insert((left, right, is_stated), 0) += lot.units
    }
  }

  var result = Ledger(papers)
  for (left, right, is_stated), units in totals {
    result.add(Link { left, right, units, is_stated })
  }

  result
}
