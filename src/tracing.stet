// Decides whose units are whose, where a delivery line has several links on a side or a surplus.
// The matcher's own lots won't do for paying, since they also go by guesses such as equal
// quantities.
import time
import ./allocation { Score }
import ./chains { Chain, Lot }
import ./ledger { Side }
import ./paperwork { Line, Paperwork }
import ./references { relation }

// Returns lots that make the same links, paired across each delivery line by README.md's rule.
pub fn trace(papers: Paperwork, lots: [Lot]) -> List<Lot> {
  var traced = List<Lot>()
  for delivery, own in lots.group_by(lot => lot.chain.delivery) {
    traced.append(pair_up(papers, delivery, own))
  }

  traced
}

fn pair_up(papers: Paperwork, delivery: Size, lots: [Lot]) -> List<Lot> {
  orders = partners(papers, lots, :left)
  invoices = partners(papers, lots, :right)
  shares = allocation.allocate_in_turn(
    invoices.map(invoice => invoice.units),
    orders.map(order => order.units),
    (invoice, order) => score(papers.lines, orders[order].line, invoices[invoice].line),
  )

  shares.map(share => Lot {
    chain: Chain {
      order: orders[share.supply].line,
      delivery,
      invoice: invoices[share.demand].line,
    },
    units: share.units,
  })
}

// The line at the other end of a delivery line's link, or none for its stub.
type Partner { line: Size?, units: Int }

// Returns the partners on one side, oldest first. The stub comes last.
fn partners(papers: Paperwork, lots: [Lot], side: Side) -> List<Partner> {
  var totals = Map<Size?, Int>()
  for lot in lots {
    totals.get_or_insert(lot.chain.partner(side), 0) += lot.units
  }

  totals
    .map((line, units) => Partner { line, units })
    .sorted_by(partner => seniority(papers, partner.line))
}

// Undated lines count as the newest. Lines of one date go in the order given.
fn seniority(papers: Paperwork, partner: Size?) -> (Int, Int) {
  line = partner else return (Int.max_value(), Int.max_value())
  date = papers.documents[papers.document_of(line)].date else return (Int.max_value(), line)
  (time.days_between(time.date(Moment.epoch()), date), line)
}

// The goals are to place every unit, to follow references, to go against none, and to bill what was
// ordered.
fn score(lines: [Line], order: Size?, invoice: Size?) -> Score<4> {
  (some(left), some(right)) = (order, invoice) else return Score { goals: [1, 0, 0, 0] }
  match relation(lines[left], lines[right]) {
    :named => Score { goals: [1, 1, 0, 1] }
    :open => Score { goals: [1, 0, 0, 1] }
    :ruled_out => Score { goals: [1, 0, -1, 1] }
  }
}
