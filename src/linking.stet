// Adds the matcher's lots up into the ledger's links.
part proofs/linking

import ./chains { Chain, Lot, can_link, fit, is_used_up, units_through }
import ./ledger { Ledger, Link, Side, linked_on_left, linked_on_right }
import ./paperwork { Line, Paperwork }
import ./references { are_at_odds, are_named, share_an_order }

// All of a link but its count.
data Route { left: Size, right: Size, is_stated: Bool }

spec fn route_of(link: Link) -> Route {
  Route { left: link.left, right: link.right, is_stated: link.is_stated }
}

// The link that a chain has on one side. It's solid just if the papers state it.
spec fn route_on(chain: Chain, side: Side, lines: [Line]) -> Route? {
  is_stated = chain.is_named(side, lines) or chain.is_tied(side, lines)
  match side {
    :left => Route { left: try chain.order, right: chain.delivery, is_stated }
    :right => Route { left: chain.delivery, right: try chain.invoice, is_stated }
  }
}

// Picks out links by either end or both, and by whether they're stated.
pub data Pick { left: Size? = none, right: Size? = none, is_stated: Bool? = none }

spec fn Pick.count(self, route: Route?, units: Int) -> Int {
  link = route else return 0
  is_picked = (@left is none or @left == link.left)
    and (@right is none or @right == link.right)
    and (@is_stated is none or @is_stated == link.is_stated)
  if is_picked { units } else { 0 }
}

pub spec fn carried(links: [Link], pick: Pick) -> Int {
  links.sum(link => pick.count(route_of(link), link.units))
}

pub spec fn placed(lots: [Lot], pick: Pick, lines: [Line]) -> Int {
  lots.sum(lot => placed_by(lot, pick, lines))
}

spec fn placed_by(lot: Lot, pick: Pick, lines: [Line]) -> Int {
  pick.count(route_on(lot.chain, :left, lines), lot.units)
    + pick.count(route_on(lot.chain, :right, lines), lot.units)
}

// The links carry exactly the units of the lots, between the same lines and with the same dashes.
pub spec fn carry(links: [Link], lots: [Lot], lines: [Line]) -> Bool {
  every pick: Pick { carried(links, pick) == placed(lots, pick, lines) }
}

// No link goes against a reference, each named one is solid, and only references make one solid.
pub spec fn respect_references(links: [Link], lines: [Line]) -> Bool {
  every link in links { route_of(link).is_founded(lines) }
}

spec fn Route.is_founded(self, lines: [Line]) -> Bool {
  (some(left), some(right)) = (lines.get(@left), lines.get(@right)) else return false
  has_tie = share_an_order(left, right)
    or any third in lines { are_named(left, third) and are_named(right, third) }
  not are_at_odds(left, right)
    and if are_named(left, right) { @is_stated } else { has_tie or not @is_stated }
}

// If one line names another that it could join, solid links take every unit of one of the two.
pub spec fn follow_references(links: [Link], lines: [Line]) -> Bool {
  every left: Size {
    every right: Size {
      if left < lines.size
          and right < lines.size
          and ledger.can_join(lines[left], lines[right])
          and are_named(lines[left], lines[right]) {
        carried(links, Pick { left, is_stated: true }) == lines[left].quantity
          or carried(links, Pick { right, is_stated: true }) == lines[right].quantity
      }
    }
  }
}

pub fn to_ledger(papers: Paperwork, lots: [Lot]) -> Ledger {
  proved require fit(lots, papers.lines), chains.put_references_first(lots, papers.lines)
  claim identical(result.papers, papers), carry(result.links, lots, papers.lines)
  claim respect_references(result.links, papers.lines),
    follow_references(result.links, papers.lines)

  totals = add_up(lots, papers.lines).entry_list()
  var result = Ledger(papers)
  for at, total in totals {
    invariant identical(result.papers, papers), respect_references(result.links, papers.lines)
    invariant every pick: Pick { carried(result.links, pick) == totaled(totals[..at], pick) }

    route = total.key
    proof next_link_has_room(lots, totals, at, result.links, papers.lines)
    result.add(Link {
      left: route.left,
      right: route.right,
      units: total.value,
      is_stated: route.is_stated,
    })
  }

  proof links_follow_references(result.links, lots, papers.lines)
  result
}

fn add_up(lots: [Lot], lines: [Line]) -> Map<Route, Int> {
  proved require fit(lots, lines)
  claim are_valid(result, lines)
  claim every pick: Pick {
    totaled(result.entry_list(), pick) == placed(lots, pick, lines)
  }

  var totals = Map<Route, Int>()
  for lot in lots {
    add_side(edit totals, lot, :left, lines)
    add_side(edit totals, lot, :right, lines)
  }

  totals
}

fn add_side(edit totals: Map<Route, Int>, lot: Lot, side: Side, lines: [Line]) {
  proved require lot.units > 0, lot.chain.is_sound(lines), are_valid(totals, lines)
  claim are_valid(totals, lines)
  claim every pick: Pick {
    totaled(totals.entry_list(), pick)
      == totaled((old totals).entry_list(), pick)
        + pick.count(route_on(lot.chain, side, lines), lot.units)
  }

  partner = lot.chain.partner(side) else return
  (left, right) = chains.ends(lot.chain.delivery, side, partner)
  route = Route { left, right, is_stated: lot.chain.evidence(lines).is_stated(side) }
  prove route == route_on(lot.chain, side, lines), route.is_founded(lines)
  totals.get_or_insert(route, 0) += lot.units
}
