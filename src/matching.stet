// Decides which order and which invoice each delivered unit belongs to.
part proofs/matching_units, proofs/matching_priority

import ./allocation { Score, Share, given_to, point_if, taken_from }
import ./chains {
  Chain, Evidence, Lot, Rank, accounts_for, can_link, displace_nothing, is_used_up, kind_on,
  put_references_first, serve_first, units_through,
}
import ./ledger { Side }
import ./paperwork { Kind, Line, Paperwork, seniority }
import ./references { Relation, relation }

// An invoice is often dated before its goods arrive, and an order is sometimes raised afterward.
const days_of_grace = 14

// One unit on a named link outweighs all the tied units that it could push aside.
const named_points = 1 << 50

// Among an item's many lines, some far apart are bound to have equal quantities. Pairing those puts
// later lines out of sequence, and undoing that takes time that grows with the cube of the lines.
const max_places_apart = 200

// `days` has the date of each line's document, counted from 1970. A dated line's place is how many
// of its item's lines have an earlier date.
type Matcher { lines: [Line], days: List<i32?>, places: List<Size?> }
  claim @days.size == @lines.size, @places.size == @lines.size

fn Matcher.new(papers: Paperwork) -> Matcher {
  days = List.filled_by(papers.lines.size, line => papers.day_of(line))
  Matcher { lines: papers.lines, days, places: places_by_date(papers.lines, days) }
}

fn places_by_date(lines: [Line], days: [i32?]) -> List<Size?> {
  claim result.size == lines.size

  var places: List<Size?> = List.filled(lines.size, none)
  for _, positions in positions_by_item(lines) {
    item_days = positions.filter_map(line => days[line]).sorted()
    for line in positions {
      places[line] = days[line].map(day => item_days.partition_point(other => other < day))
    }
  }

  places
}

// Divides every delivered unit into lots.
pub fn find_lots(papers: Paperwork) -> List<Lot> {
  claim chains.fit(result, papers.lines)

  // Stated references take priority over guesses.
  claim put_references_first(result, papers.lines)

  // No guess bills one order for goods that came for another.
  claim every lot in result { not lot.chain.has_wrong_guess(papers.lines) }

  // No guess takes an order's units from an invoice that names it and their delivery note.
  claim displace_nothing(result, papers.lines)

  matcher = Matcher(papers)
  by_item = positions_by_item(papers.lines)
  var lots = List<Lot>()
  for item, lines in by_item {
    invariant every lot in lots { lot.units > 0 and lot.chain.is_sound(papers.lines) }
    invariant every at, line in papers.lines {
      if _rest.has(line.item) { units_through(lots, at) == 0 } else { accounts_for(lots, at, line) }
    }

    // The items that are done meet the claims, and have no lot in common with those to come.
    invariant put_references_first(lots, papers.lines), displace_nothing(lots, papers.lines)
    invariant every lot in lots {
      not lot.chain.has_wrong_guess(papers.lines)
        and not _rest.has(papers.lines[lot.chain.delivery].item)
    }

    found = matcher.match_item(item, lines)
    proof other_items_are_untouched(found, papers.lines, item)
    proof items_dont_compete(lots, found, papers.lines, item)
    lots.append(found)
  }

  lots
}

pub fn positions_by_item(lines: [Line]) -> Map<Text, List<Size>> {
  claim every line in lines { result.has(line.item) }
  claim every item, positions in result { lists_item(positions, lines, item) }

  var by_item = Map<Text, List<Size>>()
  for at, line in lines {
    invariant every done in lines[..at] { by_item.has(done.item) }
    invariant every item, positions in by_item { lists_item(positions, lines[..at], item) }

    by_item.get_or_insert(line.item, []).push(at)
  }

  by_item
}

// Each side is matched twice, since what the papers state about one side depends on the other. The
// trial invoices show what order each delivery was probably for. The final ones can then be held to
// the goods that came for their own orders, and have the last word on any order that was a guess.
table Pass       | side: Side {
  trial_invoices | :right
  trial_orders   | :left
  final_invoices | :right
  final_orders   | :left
}

fn Matcher.match_item(self, item: Str, lines: [Size]) -> List<Lot> {
  proved require lists_item(lines, @lines, item)
  claim divide(result, @lines, item), put_references_first(result, @lines)
  claim every lot in result { not lot.chain.has_wrong_guess(@lines) }
  claim displace_nothing(result, @lines)

  orders = @column(item, :order, lines)
  invoices = @column(item, :invoice, lines)
  deliveries = @whole_lots(@column(item, :delivery, lines))

  trial = @attach(deliveries, :trial_invoices, invoices)
  awaited = @awaited_orders(trial, orders.lines, invoices.lines)
  ordered = @attach(trial, :trial_orders, orders, awaited)
  billed = @attach(@without_invoices(ordered), :final_invoices, invoices)
  proof named_orders_stay_first(ordered, billed, @lines)
  @withdraw_guesses(@settle_orders(billed, orders), item)
}

// On rare papers, the final orders give a guessed invoice the units that another one names. That
// guess then hangs. Matching again instead can take as many rounds as there are units.
fn Matcher.withdraw_guesses(self, lots: [Lot], item: Str) -> List<Lot> {
  proved require divide(lots, @lines, item), put_references_first(lots, @lines)
  proved require every lot in lots { not lot.chain.has_wrong_guess(@lines) }
  claim divide(result, @lines, item), put_references_first(result, @lines)
  claim every lot in result { not lot.chain.has_wrong_guess(@lines) }
  claim displace_nothing(result, @lines)

  displaceable = lots.filter_map(lot => lot.chain.displaceable_invoice(@lines))
  kept = lots.map(lot => {
    if not displaceable.any(invoice => lot.chain.would_displace(invoice, @lines)) { return lot }
    Lot { ..lot, chain: lot.chain.with_partner(:right, none) }
  })

  proof withdrawing_keeps_priority(lots, kept, @lines)
  kept
}

// The positions of all the lines of one kind for one item, oldest first.
type Column { item: Str, kind: Kind, lines: List<Size> }

fn Matcher.column(self, item: Str, kind: Kind, lines: [Size]) -> Column {
  proved require lists_item(lines, @lines, item)
  claim result.item == item, result.kind == kind, result.is_complete(@lines)

  of_kind = lines.filter(line => @lines[line].kind() == kind)
  Column { item, kind, lines: of_kind.sorted_by(line => seniority(@days[line], line)) }
}

fn Matcher.whole_lots(self, deliveries: Column) -> List<Lot> {
  proved require deliveries.kind == :delivery, deliveries.is_complete(@lines)
  claim divide(result, @lines, deliveries.item)

  var lots = List<Lot>()
  for done, delivery in deliveries.lines {
    invariant every at, line in @lines {
      units_through(lots, at) == if deliveries.lines[..done].has(at) { line.quantity } else { 0 }
    }

    units = @lines[delivery].quantity
    if units > 0 {
      lots.push(Lot { chain: Chain { order: none, delivery, invoice: none }, units })
    }
  }

  lots
}

// Chooses the orders again, except where a delivery line names its order or is named by it.
fn Matcher.settle_orders(self, lots: [Lot], orders: Column) -> List<Lot> {
  proved require orders.kind == :order,
    orders.is_complete(@lines),
    divide(lots, @lines, orders.item)
  proved require serve_first(lots, :left, :named, @lines)
  proved require every rank: Rank { serve_first(lots, :right, rank, @lines) }
  proved require every lot in lots { allows(:final_invoices, lot.chain, @lines) }
  claim divide(result, @lines, orders.item), put_references_first(result, @lines)
  claim every lot in result { not lot.chain.has_wrong_guess(@lines) }

  (settled, unsettled) = @by_named_order(lots)
  chosen = @attach(unsettled, :final_orders, orders, settled: settled)
  proof no_named_order_is_left(lots, settled, unsettled, chosen, @lines)
  proof settling_keeps_priority(lots, settled, unsettled, chosen, @lines)
  settled + chosen
}

// Returns the lots whose order is named, and the others.
fn Matcher.by_named_order(self, lots: [Lot]) -> (List<Lot>, List<Lot>) {
  proved require every lot in lots { lot.units > 0 }
  claim is_split(lots, result.0, result.1, @lines)

  var named = List<Lot>(), others = List<Lot>()
  for at, lot in lots {
    invariant is_split(lots[..at], named, others, @lines)

    if @has_named_order(lot.chain) { named.push(lot) } else { others.push(lot) }
  }

  (named, others)
}

// Returns the orders that are named by an invoice line that the trial left short. If a delivery
// could as well be for one of those, that line may be matched after all.
fn Matcher.awaited_orders(self, trial: [Lot], orders: [Size], invoices: [Size]) -> List<Size> {
  short =
    invoices.filter(invoice => chains.count_through(trial, invoice) < @lines[invoice].quantity)

  orders.filter(order => short.any(invoice => @is_named(order, invoice)))
}

// Splits the lots among the candidates for one side. What finds no partner stays as a lot. The
// `settled` lots have already taken some of the candidates' units, and `awaited` is what
// `awaited_orders` returns.
fn Matcher.attach(
  self,
  lots: [Lot],
  pass: Pass,
  column: Column,
  awaited: [Size] = [],
  settled: [Lot] = [],
) -> List<Lot> {
  proved require column.kind == kind_on(pass.side), column.is_complete(@lines)
  proved require are_for(lots, @lines, column.item)
  proved require every line in column.lines {
    units_through(settled, line) <= @lines[line].quantity
  }

  claim are_for(result, @lines, column.item)
  claim every at, line in @lines {
    if column.lines.has(at) {
      units_through(settled, at) + units_through(result, at) <= line.quantity
    } else {
      units_through(result, at) == units_through(lots, at)
    }
  }

  claim come_from(result, lots, pass.side)
  claim every lot in result {
    lot.chain.partner(pass.side) is none or allows(pass, lot.chain, @lines)
  }

  claim pass_serves_first(pass, settled, result, @lines)
  claim if settled.is_empty() and pass != :final_orders and pass != :trial_invoices {
    every rank: Rank { serve_first(result, pass.side, rank, @lines) }
  }

  spare = @spare_units(column.lines, settled)
  shares = @share_out(lots, pass, column, spare, awaited)
  parts = split_lots(lots, pass.side, column.lines, shares)
  proof parts_follow_shares(pass, lots, column, settled, spare, shares, parts, @lines)
  parts
}

// Each share's demand is a position in `lots`, and its supply is one in the column.
fn Matcher.share_out(
  self,
  lots: [Lot],
  pass: Pass,
  column: Column,
  spare: [Int],
  awaited: [Size],
) -> List<Share> {
  proved require column.kind == kind_on(pass.side), column.is_complete(@lines)
  proved require are_for(lots, @lines, column.item)
  proved require spare.size == column.lines.size, every units in spare { units >= 0 }
  claim every share in result {
    share.units > 0 and may_pair(pass, lots, column.lines, share.demand, share.supply, @lines)
  }

  claim every at, lot in lots { given_to(result, at) <= lot.units }
  claim every at, units in spare { taken_from(result, at) <= units }
  claim allocation.are_by_demand(result),
    shares_serve_first(pass, lots, column.lines, spare, result, @lines)

  candidates = column.lines
  is_awaited = candidates.map(line => awaited.has(line))
  shares = allocation.allocate(
    lots.map(lot => lot.units),
    spare,
    (lot, candidate) => @score(lots[lot].chain, pass, candidates[candidate], is_awaited[candidate]),
  )

  // A pair has a rank just if it scores more than twice what any pair without it can.
  prove every lot: Size {
    every candidate: Size {
      every rank: Rank {
        if lot < lots.size and candidate < candidates.size {
          points = allocation.points(
            @score(lots[lot].chain, pass, candidates[candidate], is_awaited[candidate])
          )
          if pair_has_rank(pass, lots, candidates, lot, candidate, rank, @lines) {
            points > 2 * points_below(rank)
          } else {
            points <= points_below(rank)
          }
        }
      }
    }
  }

  shares
}

fn Matcher.spare_units(self, candidates: [Size], settled: [Lot]) -> List<Int> {
  proved require every line in candidates { line < @lines.size }
  claim result.size == candidates.size
  claim every at, line in candidates {
    result[at] == @lines[line].quantity - units_through(settled, line)
  }

  candidates.map(line => @lines[line].quantity - chains.count_through(settled, line))
}

// Makes a lot of each share, and of what's left of each lot.
fn split_lots(lots: [Lot], side: Side, candidates: [Size], shares: [Share]) -> List<Lot> {
  proved require can_split(lots, side, candidates, shares)
  claim every part in result {
    part.units > 0 and is_part(part.chain, lots, side, candidates, shares)
  }

  claim every at, line in candidates { units_through(result, line) == taken_from(shares, at) }
  claim every line: Size {
    candidates.has(line) or units_through(result, line) == units_through(lots, line)
  }

  var parts = List<Lot>(), next = 0
  for at, lot in lots {
    invariant 0 <= next <= shares.size,
      every done, share in shares { (done < next) == (share.demand < at) }

    // The claims hold of the lots and the shares that are done.
    invariant every part in parts {
      part.units > 0 and is_part(part.chain, lots, side, candidates, shares)
    }

    invariant every supply, line in candidates {
      units_through(parts, line) == taken_from(shares[..next], supply)
    }

    invariant every line: Size {
      candidates.has(line) or units_through(parts, line) == units_through(lots[..at], line)
    }

    var rest = lot.units
    while shares.get(next) is some(share) and share.demand == at {
      invariant 0 <= next <= shares.size, rest == lot.units - given_to(shares[..next], at)
      invariant every done, other in shares {
        if done < next { other.demand <= at } else { other.demand >= at }
      }

      invariant every supply, line in candidates {
        units_through(parts, line) == taken_from(shares[..next], supply)
      }

      invariant every line: Size {
        candidates.has(line)
          or units_through(parts, line)
            == units_through(lots[..at], line)
              + if lot.chain.has(line) { lot.units - rest } else { 0 }
      }

      chain = lot.chain.with_partner(side, candidates[share.supply])
      parts.push(Lot { chain, units: share.units })
      rest -= share.units
      next += 1
    }

    // No later share is for this lot, so `rest` is all that it has left over.
    prove given_to(shares[next..], at) == 0
    if rest > 0 {
      parts.push(Lot { chain: lot.chain.with_partner(side, none), units: rest })
    }
  }

  parts
}

fn Matcher.without_invoices(self, lots: [Lot]) -> List<Lot> {
  proved require every lot in lots { lot.units > 0 and lot.chain.is_sound(@lines) }
  claim every merged in result {
    merged.units > 0 and any lot in lots { merged.chain == lot.chain.with_partner(:right, none) }
  }

  claim every at, line in @lines {
    line.document.kind == :invoice or units_through(result, at) == units_through(lots, at)
  }

  var merged = Map<Chain, Int>()
  for done, lot in lots {
    invariant every chain, units in merged {
      units > 0 and any source in lots { chain == source.chain.with_partner(:right, none) }
    }

    invariant every at, line in @lines {
      line.document.kind == :invoice
        or merged.entry_list().sum(entry => if entry.key.has(at) { entry.value } else { 0 })
          == units_through(lots[..done], at)
    }

    merged.get_or_insert(lot.chain.with_partner(:right, none), 0) += lot.units
  }

  merged.map((chain, units) => Lot { chain, units })
}

// Ranks a partner for one side of a chain, or returns none if the references forbid it.
fn Matcher.score(self, before: Chain, pass: Pass, partner: Size, is_awaited: Bool) -> Score<7>? {
  require before.is_within(@lines), partner < @lines.size
  claim never panics
  claim if result is not none {
    before.delivery < @lines.size
      and partner < @lines.size
      and not references.are_at_odds(@lines[before.delivery], @lines[partner])
  }

  spec chain = before.with_partner(pass.side, partner)
  claim if can_link(@lines, before.delivery, pass.side, partner) {
    (result is not none) == allows(pass, chain, @lines)
  }

  claim if result is some(score) {
    every rank: Rank {
      if chain.has_rank(pass.side, rank, @lines) {
        score.first() > 2 * points_below(rank)
      } else {
        score.first() <= points_below(rank)
      }
    }
  }

  side = pass.side
  if relation(@lines[before.delivery], @lines[partner]) == :ruled_out { return none }
  evidence = before.with_partner(side, partner).evidence(@lines)
  if evidence.has_wrong_guess() and not may_overrule(pass, evidence.is_named(:right)) {
    return none
  }

  (left, right) = chains.ends(before.delivery, side, partner)
  Score {
    goals: [
      // Follow what the papers state about this link, since references come before any guess.
      points_for_references(evidence, side),

      // Do well by the link on the delivery line's other side. This comes before matching more
      // units, so that no order is given up just to make room for a guess.
      points_for_other_link(evidence, pass, is_awaited),

      // Match as many units as possible. The goals below are only hints, and none is worth a stub.
      1,

      // Suit the references between the order and the invoice, which are the strongest hint.
      points_for_agreement(evidence.order_to_invoice),

      // Keep dates in sequence, since goods seldom come long before their order or after their
      // bill.
      point_if(@is_in_sequence(left, right)),

      // Go by what the earlier passes learned from the invoices: take an order that one awaits, or
      // keep the order that one was matched to.
      point_if(is_awaited or before.partner(side) == partner),

      // Pair equal quantities. This comes last, since they may be equal by chance.
      point_if(@lines[left].quantity == @lines[right].quantity and @are_near(left, right)),
    ],
  }
}

// A named link beats a tied one. An order also gets a tie's point for tying the invoice's link,
// which decides between two named orders.
fn points_for_references(evidence: Evidence, side: Side) -> Int {
  makes_a_tie = evidence.is_tied(side) or evidence.is_tied(:right)
  named_points * point_if(evidence.is_named(side)) + point_if(makes_a_tie)
}

// It's 1 if this link helps to make the other one solid, and -1 if it undoes the other one.
fn points_for_other_link(evidence: Evidence, pass: Pass, is_awaited: Bool) -> Int {
  match pass {
    // There are no orders yet.
    :trial_invoices => 0

    // A named order may tie the invoice that awaits it, if these units have no stated invoice.
    :trial_orders =>
      point_if(is_awaited and evidence.is_named(:left) and not evidence.is_stated(:right))

    // An invoice keeps to an order that it ties, and overrules a guessed one only if it has to.
    :final_invoices => point_if(evidence.is_tied(:left)) - point_if(evidence.has_wrong_guess())

    // The orders that could tie an invoice are settled already.
    :final_orders => 0
  }
}

table points_for_agreement(agreement: Relation) -> Int {
  :named     => 1
  :open      => 0
  :ruled_out => -1
}

// Whether a pass may make a chain that has a wrong guess, because the next pass replaces that
// guess.
table may_overrule(pass: Pass, is_invoice_named: Bool) -> Bool {
  :trial_orders   | false => true
  :final_invoices | true  => true
  _               | _     => false
}

fn Matcher.is_named(self, a: Size, b: Size) -> Bool { relation(@lines[a], @lines[b]) == :named }

fn Matcher.has_named_order(self, chain: Chain) -> Bool {
  claim result == chain.is_named(:left, @lines)

  chain.order is some(order) and @is_named(chain.delivery, order)
}

fn Matcher.is_in_sequence(self, left: Size, right: Size) -> Bool {
  (some(first), some(second)) = (@days[left], @days[right]) else return true
  Int(second) + days_of_grace >= first
}

fn Matcher.are_near(self, a: Size, b: Size) -> Bool {
  (some(first), some(second)) = (@places[a], @places[b]) else return true
  (first - second).abs() <= max_places_apart
}
