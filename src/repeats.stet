// Finds the units on unpaid invoices that a paid one may have paid for already. Links take no
// notice of payments, so a new invoice can take a paid one's units and leave it short.
import ./allocation { Score }
import ./chains { Chain, Lot }
import ./paperwork { Line, Paperwork }
import ./references { relation }
import ./tracing { Dashes, seniority }

// Some of the units that an unpaid invoice line bills from an order line count toward `paid_line`.
pub data Repeat { invoice: Size, order: Size, paid_line: Size, units: Size }

// `traced` is what tracing.trace returns. The repeats are in the order of their paid lines.
pub fn find(papers: Paperwork, traced: [Lot], dashes: Dashes) -> List<Repeat> {
  proved require every lot in traced { lot.units > 0 }

  lines = papers.lines
  paid = papers.documents.filter(document => document.is_paid()).flat_map(each => each.lines)
  if paid.is_empty() { return [] }

  lots_by_item = traced
    .filter(lot => lot.chain.order is not none)
    .group_by(lot => lines[lot.chain.delivery].item)
  var repeats = List<Repeat>()
  for item, paid_lines in paid.sorted().group_by(line => lines[line].item) {
    repeats.append(find_for_item(papers, paid_lines, lots_by_item.get(item) else [], dashes))
  }

  repeats
}

// `ordered` holds the item's units that were both ordered and delivered.
fn find_for_item(
  papers: Paperwork,
  paid_lines: [Size],
  ordered: [Lot],
  dashes: Dashes,
) -> List<Repeat> {
  proved require every lot in ordered { lot.units > 0 }

  lines = papers.lines
  due = ordered
    .filter(lot => is_due(papers, lot.chain))
    .sorted_by(lot => (seniority(papers, lot.chain.invoice), seniority(papers, lot.chain.order)))
  others = ordered.filter(lot => not is_due(papers, lot.chain))
  covered = others.sum(lot => if lot.chain.invoice is none { 0 } else { lot.units })
  if due.is_empty() or covered == paid_lines.sum(line => Int(lines[line].quantity)) { return [] }

  // The goals are to place every unit that was paid for, to take what's due last and from the
  // newest invoice first, and to leave each paid line its own units.
  lots = due + others
  shares = allocation.allocate(
    paid_lines.map(line => Int(lines[line].quantity)),
    lots.map(lot => lot.units),
    (payer, at) => {
      chain = lots[at].chain
      if chain.invoice == paid_lines[payer] { return Score { goals: [1, due.size, 1] } }
      if not could_be_for(chain, lines[paid_lines[payer]], lines, dashes) { return none }
      Score { goals: [1, min(at, due.size), 0] }
    },
  )

  var totals = Map<(Size, Size, Size), Int>()
  for share in shares {
    chain = due.get(share.supply)?.chain else continue
    (some(invoice), some(order)) = (chain.invoice, chain.order) else panic("it's due on an order")
    totals.get_or_insert((invoice, order, paid_lines[share.demand]), 0) += share.units
  }

  totals.map((key, units) => Repeat { invoice: key.0, order: key.1, paid_line: key.2, units })
}

fn is_due(papers: Paperwork, chain: Chain) -> Bool {
  chain.invoice is some(line) and not papers.documents[papers.document_of(line)].is_paid()
}

// Whether the references would let an invoice line bill a chain's units. An order that's only a
// guess doesn't rule that out, since the guess may have been different when the line was paid.
fn could_be_for(chain: Chain, invoice: Line, lines: [Line], dashes: Dashes) -> Bool {
  order = chain.order else return false
  match relation(lines[chain.delivery], invoice) {
    :named => true
    :open => relation(lines[order], invoice) != :ruled_out
      or dashes.are_on(chain.with_partner(:right, none))
    :ruled_out => false
  }
}
