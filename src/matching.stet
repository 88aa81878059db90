// Decides which order and which invoice each delivered unit belongs to.
import time
import ./allocation { Score }
import ./ledger { Ledger, Link, Side }
import ./paperwork { Line, Paperwork }
import ./references { Relation, relation, relation_by_orders }

// An invoice is often dated before its goods arrive, and an order is sometimes raised afterward.
const days_of_grace = 14

// The lines that some delivered units pass through, by position.
pub data Chain { order: Size?, delivery: Size, invoice: Size? }

pub data Lot { chain: Chain, units: Int }

fn Chain.partner(self, side: Side) -> Size? {
  if side == :left { @order } else { @invoice }
}

fn Chain.with_partner(self, side: Side, partner: Size?) -> Chain {
  if side == :left { Chain { ..self, order: partner } } else { Chain { ..self, invoice: partner } }
}

// If the units have no order line, this goes by the orders that their delivery line refers to.
pub fn Chain.order_to_invoice(self, lines: [Line]) -> Relation {
  invoice = @invoice else return :open
  order = @order else return relation_by_orders(lines[@delivery], lines[invoice])
  relation(lines[order], lines[invoice])
}

// `days` has the date of each line's document, counted from 1970.
type Matcher { lines: [Line], days: List<Int?> }

fn Matcher.new(papers: Paperwork) -> Matcher {
  epoch = time.date(Moment.epoch())
  days = List.filled_by(papers.lines.size, line => {
    papers.documents[papers.document_of(line)].date.map(date => time.days_between(epoch, date))
  })

  Matcher { lines: papers.lines, days }
}

// Divides every delivered unit into lots.
pub fn find_lots(papers: Paperwork) -> List<Lot> {
  matcher = Matcher(papers)
  var by_item = Map<Text, List<Size>>(), lots = List<Lot>()
  for at, line in papers.lines { by_item.get_or_insert(line.item, []).push(at) }
  for _, lines in by_item { lots.append(matcher.match_item(lines)) }
  lots
}

// The invoices are matched twice. The first time is a trial, which shows what order each delivery
// was probably for. The second can then hold an invoice to the goods that came for its own order.
fn Matcher.match_item(self, lines: [Size]) -> List<Lot> {
  // Undated lines come last.
  oldest_first = lines.sorted_by(line => @days[line] else Int.max_value())
  orders = oldest_first.filter(line => @lines[line].kind() == :order)
  invoices = oldest_first.filter(line => @lines[line].kind() == :invoice)
  deliveries = oldest_first.filter(line => @lines[line].kind() == :delivery).map(delivery => {
    Lot { chain: Chain { order: none, delivery, invoice: none }, units: @lines[delivery].quantity }
  })

  trial = @attach(deliveries, :right, invoices)
  ordered = @attach(trial, :left, orders, favored: @awaited_orders(trial, orders, invoices))
  @attach(without_invoices(ordered), :right, invoices)
}

// Returns the orders that are named by an invoice line that the trial left short. If a delivery
// could as well be for one of those, that line may be matched after all.
fn Matcher.awaited_orders(self, trial: [Lot], orders: [Size], invoices: [Size]) -> List<Size> {
  short = invoices.filter(invoice => {
    trial.sum(lot => if lot.chain.invoice == invoice { lot.units } else { 0 })
      < @lines[invoice].quantity
  })

  orders.filter(order => short.any(invoice => @is_named(order, invoice)))
}

// Splits the lots among the candidates for one side. What finds no partner stays as a lot.
fn Matcher.attach(
  self,
  lots: [Lot],
  side: Side,
  candidates: [Size],
  favored: [Size] = [],
) -> List<Lot> {
  is_favored = candidates.map(line => favored.has(line))
  shares = allocation.allocate(
    lots.map(lot => lot.units),
    candidates.map(line => Int(@lines[line].quantity)),
    (lot, candidate) => @score(lots[lot].chain, side, candidates[candidate], is_favored[candidate]),
  )

  var parts = List<Lot>(), next = 0
  for at, lot in lots {
    var rest = lot.units
    while shares.get(next) is some(share) and share.demand == at {
      chain = lot.chain.with_partner(side, candidates[share.supply])
      parts.push(Lot { chain, units: share.units })
      rest -= share.units
      next += 1
    }

    if rest > 0 { parts.push(Lot { chain: lot.chain, units: rest }) }
  }

  parts
}

fn without_invoices(lots: [Lot]) -> List<Lot> {
  var merged = Map<Chain, Int>()
  for lot in lots {
    merged.get_or_insert(lot.chain.with_partner(:right, none), 0) += lot.units
  }

  merged.map((chain, units) => Lot { chain, units })
}

// Ranks a partner for one side of a chain, or returns none if the references forbid it.
fn Matcher.score(self, before: Chain, side: Side, partner: Size, is_favored: Bool) -> Score<7>? {
  chain = before.with_partner(side, partner)
  if relation(@lines[chain.delivery], @lines[partner]) == :ruled_out { return none }
  if not @is_consistent(chain) and not @has_only_trial_invoice(chain, side) { return none }

  (left, right) = ends(chain.delivery, side, partner)
  Score {
    goals: [
      point_if(@is_named(left, right)),
      point_if(@is_tied(chain, side, partner)),
      1,  // Any match is better than a stub.
      points_for(chain.order_to_invoice(@lines)),
      point_if(@is_in_sequence(left, right)),
      point_if(is_favored),
      point_if(@lines[left].quantity == @lines[right].quantity),
    ],
  }
}

fn point_if(is_met: Bool) -> Int {
  if is_met { 1 } else { 0 }
}

table points_for(agreement: Relation) -> Int {
  :named     => 1
  :open      => 0
  :ruled_out => -1
}

fn ends(delivery: Size, side: Side, partner: Size) -> (Size, Size) {
  if side == :left { (partner, delivery) } else { (delivery, partner) }
}

// An invoice for one order can't take goods that came for another. The exception is where every
// link is stated, so that the papers contradict each other and no guess is to blame.
fn Matcher.is_consistent(self, chain: Chain) -> Bool {
  invoice = chain.invoice else return true
  is_order_guessed = chain.order is some(order) and not @is_named(order, chain.delivery)
  chain.order_to_invoice(@lines) != :ruled_out
    or (@is_named(chain.delivery, invoice) and not is_order_guessed)
}

// While orders are chosen, an invoice that the trial merely picked is a hint, and forbids nothing.
fn Matcher.has_only_trial_invoice(self, chain: Chain, side: Side) -> Bool {
  side == :left and chain.invoice is some(invoice) and not @is_named(chain.delivery, invoice)
}

// Whether the references tie the delivery line and its partner to the same third document.
fn Matcher.is_tied(self, chain: Chain, side: Side, partner: Size) -> Bool {
  third = if side == :left { chain.invoice } else { chain.order }
  if third is some(line) {
    @is_named(line, chain.delivery) and @is_named(line, partner)
  } else {
    relation_by_orders(@lines[chain.delivery], @lines[partner]) == :named
  }
}

fn Matcher.is_named(self, a: Size, b: Size) -> Bool { relation(@lines[a], @lines[b]) == :named }

fn Matcher.is_in_sequence(self, left: Size, right: Size) -> Bool {
  (some(first), some(second)) = (@days[left], @days[right]) else return true
  second + days_of_grace >= first
}

// Adds the lots up into links between lines.
pub fn to_ledger(papers: Paperwork, lots: [Lot]) -> Ledger {
  matcher = Matcher(papers)
  var totals = Map<(Size, Size, Bool), Int>()
  for lot in lots {
    for side in Side.all {
      partner = lot.chain.partner(side) else continue
      (left, right) = ends(lot.chain.delivery, side, partner)
      is_stated = matcher.is_named(left, right) or matcher.is_tied(lot.chain, side, partner)
      totals.get_or_insert((left, right, is_stated), 0) += lot.units
    }
  }

  var result = Ledger(papers)
  for (left, right, is_stated), units in totals {
    result.add(Link { left, right, units, is_stated })
  }

  result
}
