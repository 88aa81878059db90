// The terms and lemmas of the proof that references come first.
part of matching

spec fn allows(pass: Pass, chain: Chain, lines: [Line]) -> Bool {
  not chain.has_wrong_guess(lines) or may_overrule(pass, chain.is_named(:right, lines))
}

// The most that a link without this rank scores for the first goal.
spec fn points_below(rank: Rank) -> Size {
  if rank == :named { 1 } else { 0 }
}

spec fn may_pair(
  pass: Pass,
  lots: [Lot],
  candidates: [Size],
  demand: Size,
  supply: Size,
  lines: [Line],
) -> Bool {
  demand < lots.size
    and supply < candidates.size
    and can_link(lines, lots[demand].chain.delivery, pass.side, candidates[supply])
    and allows(pass, lots[demand].chain.with_partner(pass.side, candidates[supply]), lines)
}

spec fn pair_has_rank(
  pass: Pass,
  lots: [Lot],
  candidates: [Size],
  demand: Size,
  supply: Size,
  rank: Rank,
  lines: [Line],
) -> Bool {
  opaque
  may_pair(pass, lots, candidates, demand, supply, lines)
    and lots[demand].chain.with_partner(pass.side, candidates[supply])
      .has_rank(pass.side, rank, lines)
}

// If a pair has a rank, then its lot or its candidate is used up by shares of that rank.
spec fn shares_serve_first(
  pass: Pass,
  lots: [Lot],
  candidates: [Size],
  spare: [Int],
  shares: [Share],
  lines: [Line],
) -> Bool {
  every demand: Size {
    every supply: Size {
      every rank: Rank {
        if demand < lots.size
            and supply < spare.size
            and pair_has_rank(pass, lots, candidates, demand, supply, rank, lines) {
          (given_to(shares, demand) >= lots[demand].units and every share in shares {
            share.demand != demand
              or pair_has_rank(pass, lots, candidates, demand, share.supply, rank, lines)
          })
            or (taken_from(shares, supply) >= spare[supply] and every share in shares {
              share.supply != supply
                or pair_has_rank(pass, lots, candidates, share.demand, supply, rank, lines)
            })
        }
      }
    }
  }
}

// Each part is one of the lots, but for its partner on this side.
spec fn come_from(parts: [Lot], lots: [Lot], side: Side) -> Bool {
  every part in parts {
    any lot in lots {
      part.chain.with_partner(side, none) == lot.chain.with_partner(side, none)
    }
  }
}

// This is `serve_first` for just the chains that a pass allows, and the units that weren't settled.
spec fn pass_serves_first(pass: Pass, settled: [Lot], parts: [Lot], lines: [Line]) -> Bool {
  every part in parts {
    every partner: Size {
      every rank: Rank {
        if part.chain.would_rise(pass.side, rank, partner, lines)
            and allows(pass, part.chain.with_partner(pass.side, partner), lines) {
          units_through(settled, partner) + units_through(parts, partner) == lines[partner].quantity
            and every other in parts {
              if other.chain.partner(pass.side) == partner {
                other.chain.has_rank(pass.side, rank, lines)
              }
            }
        }
      }
    }
  }
}

proof fn parts_follow_shares(
  pass: Pass,
  lots: [Lot],
  column: Column,
  settled: [Lot],
  spare: [Int],
  shares: [Share],
  parts: [Lot],
  lines: [Line],
) {
  spec candidates = column.lines

  require column.kind == kind_on(pass.side),
    column.is_complete(lines),
    are_for(lots, lines, column.item)
  require spare.size == candidates.size,
    shares_serve_first(pass, lots, candidates, spare, shares, lines)
  require every part in parts { is_part(part.chain, lots, pass.side, candidates, shares) }
  require every at, line in candidates {
    units_through(parts, line) == taken_from(shares, at)
      and taken_from(shares, at) <= spare[at]
      and spare[at] == lines[line].quantity - units_through(settled, line)
  }

  claim pass_serves_first(pass, settled, parts, lines)

  prove every part in parts {
    every supply: Size {
      every rank: Rank {
        if supply < candidates.size
            and part.chain.would_rise(pass.side, rank, candidates[supply], lines)
            and allows(pass, part.chain.with_partner(pass.side, candidates[supply]), lines) {
          any demand, lot in lots {
            pair_has_rank(pass, lots, candidates, demand, supply, rank, lines)
              and (given_to(shares, demand) < lot.units or any share in shares {
                share.demand == demand
                  and not pair_has_rank(pass, lots, candidates, demand, share.supply, rank, lines)
              })
          }
        }
      }
    }
  }
}

// Whether an order is named doesn't depend on the invoices.
proof fn named_orders_stay_first(before: [Lot], after: [Lot], lines: [Line]) {
  require serve_first(before, :left, :named, lines), come_from(after, before, :right)
  require every at: Size {
    if at < lines.size and lines[at].document.kind == :order {
      units_through(after, at) == units_through(before, at)
    }
  }

  claim serve_first(after, :left, :named, lines)
}

// An order that an unsettled lot names was used up by the settled ones.
proof fn no_named_order_is_left(
  lots: [Lot],
  settled: [Lot],
  unsettled: [Lot],
  chosen: [Lot],
  lines: [Line],
) {
  require is_split(lots, settled, unsettled, lines), come_from(chosen, unsettled, :left)
  require serve_first(lots, :left, :named, lines)
  require every lot in lots { lot.chain.is_sound(lines) }
  require every lot in chosen { lot.units > 0 and lot.chain.is_sound(lines) }
  require every lot in chosen {
    if lot.chain.order is some(order) {
      units_through(settled, order) + units_through(chosen, order) <= lines[order].quantity
    }
  }

  claim every lot in chosen {
    every order: Size {
      if can_link(lines, lot.chain.delivery, :left, order)
          and lot.chain.with_partner(:left, order).is_named(:left, lines) {
        units_through(settled, order) == lines[order].quantity
      }
    }
  }

  claim every order: Size {
    if order < lines.size
        and lines[order].document.kind == :order
        and units_through(settled, order) == lines[order].quantity {
      units_through(chosen, order) == 0 and every lot in chosen { lot.chain.order != order }
    }
  }

  claim every lot in chosen { not lot.chain.is_named(:left, lines) }

  prove every order: Size {
    if is_used_up(lots, :left, :named, order, lines) and lines[order].document.kind == :order {
      units_through(unsettled, order) == 0
    }
  }
}

// An order that isn't named plays no part in the rank of its lot's invoice.
proof fn settling_keeps_priority(
  lots: [Lot],
  settled: [Lot],
  unsettled: [Lot],
  chosen: [Lot],
  lines: [Line],
) {
  require is_split(lots, settled, unsettled, lines), come_from(chosen, unsettled, :left)
  require every rank: Rank { serve_first(lots, :right, rank, lines) }
  require every lot in lots { lot.chain.is_sound(lines) }
  require every lot in chosen {
    lot.chain.is_sound(lines) and not lot.chain.is_named(:left, lines)
  }

  require every at: Size {
    if at < lines.size and lines[at].document.kind == :invoice {
      units_through(chosen, at) == units_through(unsettled, at)
    }
  }

  claim every rank: Rank { serve_first(settled + chosen, :right, rank, lines) }

  prove every part in settled + chosen {
    any lot in lots { bill_alike(part.chain, lot.chain, lines) }
  }
}

spec fn bill_alike(a: Chain, b: Chain, lines: [Line]) -> Bool {
  a.delivery == b.delivery and a.invoice == b.invoice and every invoice: Size {
    every rank: Rank {
      a.with_partner(:right, invoice).has_rank(:right, rank, lines)
        == b.with_partner(:right, invoice).has_rank(:right, rank, lines)
    }
  }
}

proof fn items_dont_compete(earlier: [Lot], found: [Lot], lines: [Line], item: Str) {
  require put_references_first(earlier, lines),
    put_references_first(found, lines),
    are_for(found, lines, item)
  require every lot in earlier {
    lot.chain.is_sound(lines) and lines[lot.chain.delivery].item != item
  }

  claim put_references_first(earlier + found, lines)
  claim if displace_nothing(earlier, lines) and displace_nothing(found, lines) {
    displace_nothing(earlier + found, lines)
  }

  other_items_are_untouched(found, lines, item)
  prove every at: Size {
    if at < lines.size and lines[at].item == item { units_through(earlier, at) == 0 }
  }
}

// An invoice that's only a guess plays no part in any rank.
proof fn withdrawing_keeps_priority(lots: [Lot], kept: [Lot], lines: [Line]) {
  require put_references_first(lots, lines), kept.size == lots.size
  require every lot in lots { lot.units > 0 and lot.chain.is_sound(lines) }
  require every at, lot in lots {
    kept[at] == lot
      or (kept[at] == Lot { ..lot, chain: lot.chain.with_partner(:right, none) }
        and not lot.chain.has_rank(:right, :stated, lines))
  }

  claim put_references_first(kept, lines)
  claim every at, line in lines {
    units_through(kept, at) <= units_through(lots, at)
      and (line.document.kind == :invoice or units_through(kept, at) == units_through(lots, at))
  }
}
