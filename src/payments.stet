// Works out what to pay and what to hold on each invoice line.
part proofs/payments

import ./chains { Lot }
import ./ledger { Ledger, linked_on_right }
import ./money { Amount, Price, cost, written }
import ./paperwork { Line, Paperwork, Quantity }
import ./repeats { Repeat }
import ./tracing { Dashes, Leg, units_on }

// The units of an invoice line that were delivered for one order line. The repeats are among them.
pub data Draw {
  order: Size,
  order_price: Price?,
  units: Int,
  is_stated: Bool,
  repeats: List<Repeat>,
}

pub fn Draw.payable(self) -> Size { @units - @repeats.sum(repeat => repeat.units) }

// One invoice line, with its draws in the order that their order lines were given.
pub type Payment {
  pub readonly quantity: Quantity,
  pub readonly price: Price,
  pub readonly draws: List<Draw>,
  pub readonly not_ordered: Int,
  pub readonly never_arrived: Int,
}
  // Each billed unit is counted once.
  claim @draws.sum(draw => draw.units) + @not_ordered + @never_arrived == @quantity
  claim @not_ordered >= 0, @never_arrived >= 0, every draw in @draws { draw.units > 0 }

spec fn due(draw: Draw, billed: Int) -> Int {
  units = draw.units - draw.repeats.sum(repeat => repeat.units)
  units * if draw.order_price is some(agreed) and agreed < billed { agreed } else { billed }
}

// What's paid for each of a draw's units.
fn Payment.rate(self, draw: Draw) -> Price { min(@price, draw.order_price else @price) }

pub fn Payment.pay(self, draw: Draw) -> Amount {
  claim result == due(draw, @price)

  // Nothing is paid above its order's price, or above what's billed.
  claim if draw.order_price is some(agreed) and draw.units >= 0 { result <= draw.units * agreed }
  claim if draw.units >= 0 { result <= draw.units * @price }

  cost(draw.payable(), @rate(draw))
}

pub fn Payment.excess(self, draw: Draw) -> Amount { cost(draw.payable(), @price - @rate(draw)) }

spec fn units_drawn(draws: [Draw], order: Size) -> Int {
  draws.sum(draw => if draw.order == order { draw.units } else { 0 })
}

// An invoice line with a price has a payment at that price, which draws on order lines for its item
// at theirs. No other line has one.
spec fn is_for(entry: Payment?, line: Line, lines: [Line]) -> Bool {
  payment = entry else return line.document.kind != :invoice or line.price is none
  line.document.kind == :invoice
    and payment.price == line.price
    and payment.quantity == line.quantity
    and every draw in payment.draws { draw.is_from(line.item, lines) }
}

spec fn Draw.is_from(self, item: Str, lines: [Line]) -> Bool {
  lines.get(@order) is some(order)
    and order.document.kind == :order
    and order.item == item
    and order.price == @order_price
}

spec fn units_between(lots: [Lot], order: Size?, invoice: Size) -> Int {
  lots.sum(lot => if lot.chain.order == order and lot.chain.invoice == invoice {
    lot.units
  } else {
    0
  })
}

spec fn follows_lots(entry: Payment?, invoice: Size, lots: [Lot]) -> Bool {
  payment = entry else return true
  payment.not_ordered == units_between(lots, none, invoice) and every order: Size {
    units_drawn(payment.draws, order) == units_between(lots, order, invoice)
  }
}

// Each payment draws on an order line for just the units that the lots bring from it.
pub spec fn follow_lots(payments: [Payment?], lots: [Lot], lines: [Line]) -> Bool {
  payments.size == lines.size and every at: Size {
    if at < lines.size {
      is_for(payments[at], lines[at], lines) and follows_lots(payments[at], at, lots)
    }
  }
}

// How many of an order line's units all invoices together draw on, including any held as repeats.
pub spec fn total_drawn(payments: [Payment?], order: Size) -> Int {
  payments.sum(entry => if entry is some(payment) { units_drawn(payment.draws, order) } else { 0 })
}

// Each repeat is for a paid line of the same item.
pub spec fn repeats_are_founded(entry: Payment?, item: Str, papers: Paperwork) -> Bool {
  payment = entry else return true
  every draw in payment.draws {
    every repeat in draw.repeats { papers.has_paid(repeat.paid_line, item) }
  }
}

// Returns a payment for each invoice line that has a price, and none for every other line.
pub fn by_line(ledger: Ledger, lots: [Lot]) -> List<Payment?> {
  proved require chains.fit(lots, ledger.papers.lines)
  proved require tracing.follow_links(lots, ledger.links, ledger.papers.lines)
  claim follow_lots(
    result,
    tracing.trace(ledger.papers, lots, Dashes(ledger.links)),
    ledger.papers.lines,
  )
  claim every at, entry in result {
    if entry is some(payment) { payment.never_arrived == ledger.lacking(at, :never_arrived) }
  }

  claim every at, line in ledger.papers.lines {
    if line.document.kind == :order { total_drawn(result, at) <= linked_on_right(ledger.links, at) }
  }

  claim every at, line in ledger.papers.lines {
    repeats_are_founded(result[at], line.item, ledger.papers)
  }

  lines = ledger.papers.lines
  if lines.all(line => line.billed_price() is none) { return List.filled(lines.size, none) }

  dashes = Dashes(ledger.links)
  traced = tracing.trace(ledger.papers, lots, dashes)
  lots_by_invoice = traced.group_by(lot => lot.chain.invoice)
  repeats_by_invoice =
    repeats.find(ledger.papers, traced, dashes).group_by(repeat => repeat.invoice)
  var payments = List<Payment?>()
  for at, line in lines {
    invariant payments.size == at
    invariant every done, entry in payments { is_for(entry, lines[done], lines) }
    invariant every done, entry in payments { follows_lots(entry, done, traced) }
    invariant every done, entry in payments {
      repeats_are_founded(entry, lines[done].item, ledger.papers)
    }

    invariant every done, entry in payments {
      if entry is some(payment) {
        payment.never_arrived == ledger.lacking(done, :never_arrived)
      }
    }

    billed = lots_by_invoice.get(at) else []
    proof billed_lots_add_up(traced, billed, at)
    payments.push(settle(line, billed, repeats_by_invoice.get(at) else [], lines, dashes))
  }

  prove every order: Size {
    total_drawn(payments, order) <= units_on(traced, Leg { side: :left, partner: order })
  } by {
    no_lot_is_drawn_twice(payments, payments.size, traced, order)
  }

  payments
}

// `lots` are those that the line bills, and `repeated` are its repeats.
fn settle(line: Line, lots: [Lot], repeated: [Repeat], lines: [Line], dashes: Dashes) -> Payment? {
  proved require can_settle(line, lots, lines)
  claim is_for(result, line, lines)
  claim if result is some(payment) {
    payment.never_arrived == line.quantity - lots.sum(lot => lot.units)
      and payment.not_ordered == units_from(lots, none)
      and every order: Size { units_drawn(payment.draws, order) == units_from(lots, order) }
  }

  claim if result is some(payment) {
    every draw in payment.draws {
      every repeat in draw.repeats { repeated.has(repeat) }
    }
  }

  price = try line.billed_price()
  var draws = Map<Size, Draw>(), not_ordered = 0
  for at, lot in lots {
    invariant every order, draw in draws {
      draw.order == order and draw.units > 0 and draw.is_from(line.item, lines)
    }

    invariant every _, draw in draws {
      every repeat in draw.repeats { repeated.has(repeat) }
    }

    invariant every order: Size {
      units_drawn(draws.values(), order) == units_from(lots[..at], order)
    }

    invariant not_ordered == units_from(lots[..at], none), not_ordered >= 0
    invariant draws.values().sum(draw => draw.units) + not_ordered
      == lots[..at].sum(done => done.units)

    order = lot.chain.order else {
      not_ordered += lot.units
      continue
    }

    edit draw = draws.get_or_insert(order, Draw {
      order,
      order_price: lines[order].price,
      units: 0,
      is_stated: true,
      repeats: repeated.filter(repeat => repeat.order == order),
    })

    draw.units += lot.units
    if dashes.are_on(lot.chain) { draw.is_stated = false }
  }

  Payment {
    quantity: line.quantity,
    price,
    draws: draws.values().sorted_by(draw => draw.order),
    not_ordered,
    never_arrived: line.quantity - lots.sum(lot => lot.units),
  }
}

pub type Totals { pub readonly billed: Amount, pub readonly pay: Amount, pub readonly hold: Amount }
  claim @pay + @hold == @billed, @pay >= 0, @hold >= 0

spec fn payment_at(payments: [Payment?], line: Size) -> Payment? {
  if line < payments.size { payments[line] } else { none }
}

spec fn billed_on(entry: Payment?) -> Int {
  if entry is some(payment) { payment.quantity * payment.price } else { 0 }
}

spec fn due_on(entry: Payment?) -> Int {
  if entry is some(payment) { payment.draws.sum(draw => due(draw, payment.price)) } else { 0 }
}

// Each of the line's units that was ordered and delivered is due, at the lower of its two prices.
// Money may still be held for an excess, a surplus or a shortfall.
pub spec fn every_drawn_unit_is_due(entry: Payment?) -> Bool {
  payment = entry else return true
  due_on(entry) == payment.draws.sum(draw => {
    draw.units * min(payment.price, draw.order_price else payment.price)
  })
}

// Adds up some lines, such as a document's. It's none unless each of them has a payment.
pub fn totals(payments: [Payment?], lines: [Size]) -> Totals? {
  claim (result is none) == any line in lines { payment_at(payments, line) is none }
  claim if result is some(sum) {
    sum.billed == lines.sum(line => billed_on(payment_at(payments, line)))
      and sum.pay == lines.sum(line => due_on(payment_at(payments, line)))
  }

  var sum = Totals { billed: 0, pay: 0, hold: 0 }
  for line in lines { sum.add(try payments[line]) }
  sum
}

pub fn grand_total(parts: [Totals]) -> Totals {
  Totals {
    billed: parts.sum(each => each.billed),
    pay: parts.sum(each => each.pay),
    hold: parts.sum(each => each.hold),
  }
}

fn Totals.add(edit self, payment: Payment) {
  claim @billed == old @billed + billed_on(payment), @pay == old @pay + due_on(payment)

  @billed += cost(payment.quantity, payment.price)
  @hold += cost(payment.not_ordered, payment.price) + cost(payment.never_arrived, payment.price)
  for at, draw in payment.draws {
    invariant @pay + @hold + payment.draws[at..].sum(rest => rest.units) * payment.price == @billed
    invariant @pay >= 0, @hold >= 0

    @pay += payment.pay(draw)
    @hold += payment.excess(draw) + cost(draw.units - draw.payable(), payment.price)
  }
}

// This ends the statement's first line, whose wording `-o` depends on. See outputs.stet.
pub fn Totals.label(self) -> Text { "pay {written(@pay)}, hold {written(@hold)}" }
