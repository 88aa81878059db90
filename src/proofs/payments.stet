// The proofs that no order line is drawn on for more units than were delivered for it, and that
// those units are only held for a paid line.
part of payments

spec fn units_from(lots: [Lot], order: Size?) -> Int {
  lots.sum(lot => if lot.chain.order == order { lot.units } else { 0 })
}

spec fn can_settle(line: Line, lots: [Lot], lines: [Line]) -> Bool {
  (line.document.kind != :invoice or lots.sum(lot => lot.units) <= line.quantity)
    and every lot in lots {
      lot.units > 0 and lot.chain.is_sound(lines) and lines[lot.chain.delivery].item == line.item
    }
}

// Each lot has one invoice line, so the first `count` payments can't draw on one twice.
proof fn no_lot_is_drawn_twice(payments: [Payment?], count: Size, lots: [Lot], order: Size) {
  require count <= payments.size, every lot in lots { lot.units > 0 }
  require every at: Size {
    if at < count { follows_lots(payments[at], at, lots) }
  }

  claim total_drawn(payments[..count], order) <= lots.sum(lot => {
    if lot.chain.order == order and (lot.chain.invoice else count) < count { lot.units } else { 0 }
  })

  if count > 0 { no_lot_is_drawn_twice(payments, count - 1, lots, order) }
}

proof fn billed_lots_add_up(lots: [Lot], billed: [Lot], invoice: Size) {
  require billed == lots.filter(lot => lot.chain.invoice == invoice)
  claim billed.sum(lot => lot.units) == units_on(lots, Leg { side: :right, partner: invoice })
  claim every order: Size? {
    units_from(billed, order) == units_between(lots, order, invoice)
  }
}

pub proof fn only_paid_items_are_held(entry: Payment?, item: Str, papers: Paperwork) {
  require repeats_are_founded(entry, item, papers)
  claim every_drawn_unit_is_due(entry) or any paid: Size { papers.has_paid(paid, item) }

  if entry is some(payment) {
    if payment.draws.first_where(draw => draw.repeats.size > 0) is some(draw) {
      prove papers.has_paid(draw.repeats[0].paid_line, item)
    }
  }
}
