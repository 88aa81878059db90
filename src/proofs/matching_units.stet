// The terms of the proof that the matcher's lots fit the papers.
part of matching

spec fn has_no_repeats(positions: [Size]) -> Bool {
  every later in 0..positions.size {
    every at in 0..later { positions[at] != positions[later] }
  }
}

spec fn lists_item(positions: [Size], lines: [Line], item: Str) -> Bool {
  has_no_repeats(positions)
    and (every at in positions { at < lines.size and lines[at].item == item })
    and every at: Size {
      if at < lines.size and lines[at].item == item { positions.has(at) }
    }
}

spec fn Column.should_have(self, lines: [Line], at: Size) -> Bool {
  at < lines.size and lines[at].item == @item and lines[at].document.kind == @kind
}

spec fn Column.is_complete(self, lines: [Line]) -> Bool {
  has_no_repeats(@lines) and (every at in @lines { @should_have(lines, at) }) and every at: Size {
    if @should_have(lines, at) { @lines.has(at) }
  }
}

spec fn are_for(lots: [Lot], lines: [Line], item: Str) -> Bool {
  every lot in lots {
    lot.units > 0 and lot.chain.is_sound(lines) and lines[lot.chain.delivery].item == item
  }
}

// The lots divide up the units of one item.
spec fn divide(lots: [Lot], lines: [Line], item: Str) -> Bool {
  are_for(lots, lines, item) and every at: Size {
    if at < lines.size and lines[at].item == item { accounts_for(lots, at, lines[at]) }
  }
}

proof fn other_items_are_untouched(lots: [Lot], lines: [Line], item: Str) {
  require are_for(lots, lines, item)
  claim every at: Size {
    if at < lines.size and lines[at].item != item { units_through(lots, at) == 0 }
  }
}

spec fn is_split(lots: [Lot], named: [Lot], others: [Lot], lines: [Line]) -> Bool {
  (every lot in named { lots.has(lot) and lot.chain.is_named(:left, lines) })
    and (every lot in others { lots.has(lot) and not lot.chain.is_named(:left, lines) })
    and every at: Size {
      units_through(others, at) >= 0
        and units_through(named, at) + units_through(others, at) == units_through(lots, at)
    }
}

// The shares are what `allocate` makes of these lots, and the candidates belong on this side.
spec fn can_split(lots: [Lot], side: Side, candidates: [Size], shares: [Share]) -> Bool {
  has_no_repeats(candidates)
    and (every lot in lots {
      if lot.chain.partner(side) is some(line) { candidates.has(line) }
    })
    and (every lot in lots {
      every line in candidates { not lot.chain.with_partner(side, none).has(line) }
    })
    and (every share in shares {
      share.units > 0 and share.demand < lots.size and share.supply < candidates.size
    })
    and (every at, lot in lots { given_to(shares, at) <= lot.units })
    and allocation.are_by_demand(shares)
}

// The chain is that of a share, or of a lot that has units left over.
spec fn is_part(
  chain: Chain,
  lots: [Lot],
  side: Side,
  candidates: [Size],
  shares: [Share],
) -> Bool {
  if chain.partner(side) is none {
    any at, lot in lots {
      chain == lot.chain.with_partner(side, none) and given_to(shares, at) < lot.units
    }
  } else {
    any share in shares {
      share.demand < lots.size
        and share.supply < candidates.size
        and chain == lots[share.demand].chain.with_partner(side, candidates[share.supply])
    }
  }
}
