// Works out what to pay and what to hold on each invoice line.
import ./chains { Chain, Lot }
import ./ledger { Ledger, Side }
import ./money { Amount, Price, cost, written }
import ./paperwork { Line, Quantity }
import ./tracing

// The units of an invoice line that were delivered for one order line.
pub data Draw { order: Size, order_price: Price?, units: Int, is_stated: Bool }

// One invoice line, with its draws in the order that their order lines were given.
pub type Payment {
  pub readonly quantity: Quantity,
  pub readonly price: Price,
  pub readonly draws: List<Draw>,
  pub readonly not_ordered: Int,
  pub readonly never_arrived: Int,
}

// What's paid for each of a draw's units.
fn Payment.rate(self, draw: Draw) -> Price { min(@price, draw.order_price else @price) }

pub fn Payment.pay(self, draw: Draw) -> Amount { cost(draw.units, @rate(draw)) }

pub fn Payment.excess(self, draw: Draw) -> Amount { cost(draw.units, @price - @rate(draw)) }

// Returns a payment for each invoice line that has a price, and none for every other line.
pub fn by_line(ledger: Ledger, lots: [Lot]) -> List<Payment?> {
  proved require chains.fit(lots, ledger.papers.lines)

  lines = ledger.papers.lines
  if lines.all(line => line.billed_price() is none) { return List.filled(lines.size, none) }

  lots_by_invoice = tracing.trace(ledger.papers, lots).group_by(lot => lot.chain.invoice)
  dashed =
    Set.of(ledger.links.filter(link => not link.is_stated).map(link => (link.left, link.right)))
  List.filled_by(
    lines.size,
    at => settle(lines[at], lots_by_invoice.get(at) else [], lines, dashed),
  )
}

// `lots` are those that the line bills. `dashed` has the two ends of each dashed link.
fn settle(line: Line, lots: [Lot], lines: [Line], dashed: Set<(Size, Size)>) -> Payment? {
  price = try line.billed_price()
  var draws = Map<Size, Draw>(), not_ordered = 0
  for lot in lots {
    order = lot.chain.order else {
      not_ordered += lot.units
      continue
    }

    edit draw = draws.get_or_insert(order, Draw {
      order,
      order_price: lines[order].price,
      units: 0,
      is_stated: true,
    })

    draw.units += lot.units
    if is_dashed(lot.chain, dashed) { draw.is_stated = false }
  }

  Payment {
    quantity: line.quantity,
    price,
    draws: draws.values().sorted_by(draw => draw.order),
    not_ordered,
    never_arrived: line.quantity - lots.sum(lot => lot.units),
  }
}

fn is_dashed(chain: Chain, dashed: Set<(Size, Size)>) -> Bool {
  Side.all.any(side => {
    chain.partner(side) is some(partner) and dashed.has(chains.ends(chain.delivery, side, partner))
  })
}

pub type Totals { pub readonly billed: Amount, pub readonly pay: Amount, pub readonly hold: Amount }

// Adds up some lines, such as a document's. It's none unless each of them has a payment.
pub fn totals(payments: [Payment?], lines: [Size]) -> Totals? {
  var sum = Totals { billed: 0, pay: 0, hold: 0 }
  for line in lines { sum.add(try payments[line]) }
  sum
}

fn Totals.add(edit self, payment: Payment) {
  @billed += cost(payment.quantity, payment.price)
  @hold += cost(payment.not_ordered, payment.price) + cost(payment.never_arrived, payment.price)
  for draw in payment.draws {
    @pay += payment.pay(draw)
    @hold += payment.excess(draw)
  }
}

pub fn Totals.label(self) -> Text { "pay {written(@pay)}, hold {written(@hold)}" }
