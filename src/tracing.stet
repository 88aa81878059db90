// Decides whose units are whose, where a delivery line has several links on a side or a surplus.
// The matcher's own lots won't do for paying, since they also go by guesses such as equal
// quantities.
part proofs/tracing

import ./allocation { Score, Share, point_if }
import ./chains { Chain, Lot }
import ./ledger { Link, Side, linked_on_left, linked_on_right }
import ./linking { Pick, carried, placed }
import ./paperwork { Line, Paperwork, seniority }
import ./references { Relation, relation }

// Picks out the lots that have one partner on a side, or that have none there. It may be limited to
// one delivery line.
pub data Leg { side: Side, partner: Size?, delivery: Size? = none }

pub spec fn Leg.has(self, chain: Chain) -> Bool {
  chain.partner(@side) == @partner and (@delivery is none or @delivery == chain.delivery)
}

pub spec fn units_on(lots: [Lot], leg: Leg) -> Int {
  lots.sum(lot => if leg.has(lot.chain) { lot.units } else { 0 })
}

// As many units pass between two lines as their links carry, and as many have no order as hang in
// their delivery line's stub.
pub spec fn follow_links(lots: [Lot], links: [Link], lines: [Line]) -> Bool {
  every at, line in lines {
    match line.document.kind {
      :order => units_on(lots, Leg { side: :left, partner: at }) == linked_on_right(links, at)
      :invoice => units_on(lots, Leg { side: :right, partner: at }) == linked_on_left(links, at)
      :delivery => follow_delivery(lots, links, at, line.quantity)
    }
  }
}

spec fn follow_delivery(lots: [Lot], links: [Link], delivery: Size, quantity: Int) -> Bool {
  surplus = units_on(lots, Leg { side: :left, partner: none, delivery })
  surplus + linked_on_left(links, delivery) == quantity and every partner: Size {
    units_on(lots, Leg { side: :left, partner, delivery })
        == carried(links, Pick { left: partner, right: delivery })
      and units_on(lots, Leg { side: :right, partner, delivery })
        == carried(links, Pick { left: delivery, right: partner })
  }
}

// The pairs of lines that a dashed link joins. A solid link may join them too.
pub type Dashes { pairs: Set<(Size, Size)> }

pub fn Dashes.new(links: [Link]) -> Dashes {
  guesses = links.filter(link => not link.is_stated)
  Dashes { pairs: Set.of(guesses.map(link => (link.left, link.right))) }
}

pub fn Dashes.are_on(self, chain: Chain) -> Bool {
  Side.all.any(side => {
    chain.partner(side) is some(partner) and @pairs.has(chains.ends(chain.delivery, side, partner))
  })
}

// Returns lots that make the same links, paired across each delivery line by README.md's rule.
pub fn trace(papers: Paperwork, lots: [Lot], dashes: Dashes) -> List<Lot> {
  proved require every lot in lots { lot.units > 0 and lot.chain.is_sound(papers.lines) }
  claim every lot in result { lot.units > 0 and lot.chain.is_sound(papers.lines) }
  claim every leg: Leg { units_on(result, leg) == units_on(lots, leg) }

  by_delivery = lots.group_by(lot => lot.chain.delivery)
  groups = by_delivery.entry_list()
  var traced = List<Lot>()
  for at, group in groups {
    invariant every leg: Leg {
      units_on(traced, leg) == groups[..at].sum(done => units_on(done.value, leg))
    }

    traced.append(pair_up(papers, group.key, group.value, dashes))
  }

  prove every leg: Leg {
    groups.sum(group => units_on(group.value, leg)) == units_on(lots, leg)
  } by {
    sum_by_groups(lots, lot => lot.chain.delivery, by_delivery, lot => if leg.has(lot.chain) {
      lot.units
    } else {
      0
    })
  }

  traced
}

fn pair_up(papers: Paperwork, delivery: Size, lots: [Lot], dashes: Dashes) -> List<Lot> {
  proved require every lot in lots { lot.chain.delivery == delivery }
  proved require every lot in lots { lot.units > 0 and lot.chain.is_sound(papers.lines) }
  claim every lot in result { lot.units > 0 and lot.chain.is_sound(papers.lines) }
  claim every leg: Leg { units_on(result, leg) == units_on(lots, leg) }

  orders = partners(papers, lots, :left)
  invoices = partners(papers, lots, :right)
  shares = allocation.allocate_in_turn(
    invoices.map(invoice => invoice.units),
    orders.map(order => order.units),
    (invoice, order) => {
      chain = Chain { order: orders[order].line, delivery, invoice: invoices[invoice].line }
      score(chain, papers.lines, dashes)
    },
  )

  proof shares_keep_partners(shares, orders, share => share.supply)
  proof shares_keep_partners(shares, invoices, share => share.demand)
  shares.map(share => Lot {
    chain: Chain {
      order: orders[share.supply].line,
      delivery,
      invoice: invoices[share.demand].line,
    },
    units: share.units,
  })
}

// The line at the other end of a delivery line's link, or none for its stub.
type Partner { line: Size?, units: Int }

// Returns the partners on one side, oldest first. The stub comes last.
fn partners(papers: Paperwork, lots: [Lot], side: Side) -> List<Partner> {
  proved require every lot in lots { lot.units > 0 }
  claim every partner in result {
    partner.units > 0 and any lot in lots { lot.chain.partner(side) == partner.line }
  }

  claim result.sum(partner => partner.units) == lots.sum(lot => lot.units)
  claim every partner: Size? {
    units_of(result, partner) == units_on(lots, Leg { side, partner })
  }

  var totals = Map<Size?, Int>()
  for lot in lots {
    totals.get_or_insert(lot.chain.partner(side), 0) += lot.units
  }

  totals
    .map((line, units) => Partner { line, units })
    .sorted_by(partner => partner_seniority(papers, partner.line))
}

// A stub, which has no partner line, comes after every line.
pub fn partner_seniority(papers: Paperwork, partner: Size?) -> (Int, Int) {
  line = partner else return (Int.max_value(), Int.max_value())
  seniority(papers.day_of(line), line)
}

// Ranks one way to pair a delivery line's units. Between equal scores, age decides.
fn score(chain: Chain, lines: [Line], dashes: Dashes) -> Score<6> {
  agreement = relation_of_ends(chain, lines)
  Score {
    goals: [
      // Place every unit, so that each link keeps its count.
      1,

      // Let no guess contradict a reference. The matcher's own lots meet this and the first goal in
      // full, so ranking them highest means that both always hold.
      -point_if(agreement == :ruled_out and dashes.are_on(chain)),

      // Follow a reference where the invoice's link is stated too. This comes before the next goal,
      // so that a guess never takes an order from an invoice that states it.
      point_if(agreement == :named and not chain.evidence(lines).has_guessed_invoice()),

      // Follow any reference between the order and the invoice.
      point_if(agreement == :named),

      // Go against none. This comes before the last goal, so that an invoice that names one order
      // takes a surplus before another order's units.
      -point_if(agreement == :ruled_out),

      // Bill what was ordered before a surplus.
      point_if(agreement is not none),
    ],
  }
}

// It's none unless the chain's units were both ordered and billed.
fn relation_of_ends(chain: Chain, lines: [Line]) -> Relation? {
  relation(lines[try chain.order], lines[try chain.invoice])
}
