// Points out what's odd about the papers or doubtful in their links, which often explains a stub.
import unicode
import ./chains { Lot }
import ./money
import ./paperwork { Kind, Line, Paperwork }
import ./payments { Payment }
import ./references { names, refers_to, relation, relation_by_orders }

type Remark { line: Size, text: Text }

// Returns the remarks on each document.
pub fn by_document(
  papers: Paperwork,
  lots: [Lot],
  payments_by_line: [Payment?],
) -> List<Set<Text>> {
  all = broken_references(papers)
    + missing_items(papers)
    + contradictions(papers, lots)
    + overruled_references(papers, lots)
    + displaced_orders(papers, lots)
    + doubtful_shortfalls(papers, lots)
    + near_misses(papers)
    + overcharges(papers, payments_by_line)
  var remarks = List.filled(papers.documents.size, Set<Text>())
  for remark in all { remarks[papers.document_of(remark.line)].add(remark.text) }
  remarks
}

fn broken_references(papers: Paperwork) -> List<Remark> {
  var remarks = List<Remark>()
  for at, line in papers.lines {
    for reference in line.references {
      target = "{reference.document.kind.noun} {reference.as_written}"
      if papers.find_document(reference.document) is none {
        remarks.push(Remark {
          line: at,
          text: "{papers.document_name(at)} refers to {target}, which wasn't supplied.",
        })

        continue
      }

      line_number = reference.line_number else continue
      fault = match papers.find_line(reference.document, line_number) {
        none => "doesn't exist"
        some(other) if papers.lines[other].item != line.item => "is for {papers.lines[other].item}"
        some(_) => continue
      }

      text = "{papers.line_name(at)} refers to {target}, which {fault}."
      remarks.push(Remark { line: at, text })
    }
  }

  remarks
}

// A combined invoice may list all of its orders on every line, so it's enough that one has the
// item.
fn missing_items(papers: Paperwork) -> List<Remark> {
  var remarks = List<Remark>()
  listed = Set.of(papers.lines.map(line => (line.document, line.item)))
  for at, line in papers.lines {
    for kind in Kind.all {
      cited = line.references.filter(each => {
        each.document.kind == kind and papers.find_document(each.document) is not none
      })

      is_settled = cited.any(each => {
        each.line_number is not none or listed.has((each.document, line.item))
      })

      if cited.is_empty() or is_settled { continue }
      targets = cited.map(each => each.as_written).join(" or ")
      text = "{papers.line_name(at)} is for {line.item}, which isn't on {kind.noun} {targets}."
      remarks.push(Remark { line: at, text })
    }
  }

  remarks
}

// Either the papers disagree, or the matcher chose badly among the links that they state.
fn contradictions(papers: Paperwork, lots: [Lot]) -> List<Remark> {
  lots.filter_map(lot => {
    invoice = try lot.chain.invoice
    if lot.chain.order_to_invoice(papers.lines) != :ruled_out { return none }
    text = "{papers.line_name(invoice)} bills units of {papers.line_name(lot.chain.delivery)} "
      + "that are counted toward another order."
    Remark { line: invoice, text }
  })
}

// It's enough for one line to name the other, even if that one names something else.
fn overruled_references(papers: Paperwork, lots: [Lot]) -> List<Remark> {
  var remarks = List<Remark>()
  for lot in lots {
    for partner in [lot.chain.order, lot.chain.invoice].filter_map(each => each) {
      for (at, other_at) in [(lot.chain.delivery, partner), (partner, lot.chain.delivery)] {
        (line, other) = (papers.lines[at], papers.lines[other_at])
        if names(line, other) or not refers_to(line, other.kind()) { continue }
        text = "{papers.line_name(at)} is linked to {papers.line_name(other_at)}, which names it, "
          + "though it refers to another {other.kind().noun}."
        remarks.push(Remark { line: at, text })
      }
    }
  }

  remarks
}

// An invoice that an order names may bill other orders too, so it isn't kept from their goods. But
// those may then hide that the order's own never arrived.
fn displaced_orders(papers: Paperwork, lots: [Lot]) -> List<Remark> {
  lines = papers.lines
  billed_by_item = lots
    .filter(lot => lot.chain.invoice is not none)
    .group_by(lot => lines[lot.chain.delivery].item)
  var remarks = List<Remark>()
  for at, order in lines {
    if order.kind() != :order or not refers_to(order, :invoice) { continue }
    billed = billed_by_item.get(order.item) else continue
    if chains.count_through(billed, at) == order.quantity { continue }
    for lot in billed {
      invoice = lot.chain.invoice else panic("these lots are billed")
      if not names(order, lines[invoice]) or lot.chain.order_to_invoice(lines) == :named {
        continue
      }

      is_for_another =
        lot.chain.order is not none or relation(order, lines[lot.chain.delivery]) == :ruled_out
      if not is_for_another { continue }
      text = "{papers.line_name(at)} names {papers.line_name(invoice)} and isn't billed in full, "
        + "but that line is linked to goods for another order."
      remarks.push(Remark { line: at, text })
    }
  }

  remarks
}

// The matcher chooses one side at a time, so it can miss a way to cover an invoice. Any such way
// starts at a unit that isn't billed: an invoice takes it, which frees a unit for another, and so
// on.
fn doubtful_shortfalls(papers: Paperwork, lots: [Lot]) -> List<Remark> {
  lines = papers.lines
  lots_by_invoice = lots.group_by(lot => lot.chain.invoice)
  var unreached_by_item = Map<Text, List<Size>>()
  for at, line in lines {
    if line.kind() == :invoice { unreached_by_item.get_or_insert(line.item, []).push(at) }
  }

  var remarks = List<Remark>()
  for unbilled in (lots_by_invoice.get(none) else []) {
    start = unbilled.chain.delivery
    edit unreached = unreached_by_item.get(lines[start].item) else continue
    var freed: List<Size> = [start]
    while freed.pop() is some(delivery) {
      reached = unreached.filter(invoice => could_bill(lines[delivery], lines[invoice]))
      unreached.retain(invoice => not could_bill(lines[delivery], lines[invoice]))
      for invoice in reached {
        billed = lots_by_invoice.get(invoice) else []
        freed.append(billed.map(lot => lot.chain.delivery))
        if billed.sum(lot => lot.units) == lines[invoice].quantity { continue }
        text = "{papers.line_name(invoice)} may be short only because of how the links were "
          + "chosen, since {papers.line_name(start)} has units that aren't billed."
        remarks.push(Remark { line: invoice, text })
      }
    }
  }

  remarks
}

// It goes by the two lines' own references, and not by the order that the matcher chose.
fn could_bill(delivery: Line, invoice: Line) -> Bool {
  match relation(delivery, invoice) {
    :named => true
    :open => relation_by_orders(delivery, invoice) != :ruled_out
    :ruled_out => false
  }
}

// Case can matter in an item, as in mW and MW, so these are left for the buyer to judge.
fn near_misses(papers: Paperwork) -> List<Remark> {
  var remarks = List<Remark>(), first_spellings = Map<Text, Text>()
  for at, line in papers.lines {
    first = first_spellings.get_or_insert(unicode.name_key(line.item), line.item)
    if first == line.item { continue }
    text =
      "{papers.line_name(at)} is for {line.item}, which counts as a different item from {first}."
    remarks.push(Remark { line: at, text })
  }

  remarks
}

fn overcharges(papers: Paperwork, payments_by_line: [Payment?]) -> List<Remark> {
  var remarks = List<Remark>()
  for at in 0..payments_by_line.size {
    payment = payments_by_line[at] else continue
    for draw in payment.draws {
      agreed = draw.order_price else continue
      if payment.price <= agreed { continue }
      text = "{papers.line_name(at)} charges {money.written(payment.price)} each, "
        + "but {papers.line_name(draw.order)} says {money.written(agreed)}."
      remarks.push(Remark { line: at, text })
    }
  }

  remarks
}
