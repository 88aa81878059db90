// The terms and lemmas of the proof that the ledger can take the lots, and shows what's true of
// them.
part of linking

spec fn totaled(totals: [MapEntry<Route, Int>], pick: Pick) -> Int {
  totals.sum(total => pick.count(total.key, total.value))
}

spec fn are_valid(totals: Map<Route, Int>, lines: [Line]) -> Bool {
  every route, units in totals {
    units > 0
      and route.left < lines.size
      and route.right < lines.size
      and ledger.can_join(lines[route.left], lines[route.right])
      and route.is_founded(lines)
  }
}

proof fn next_link_has_room(
  lots: [Lot],
  totals: [MapEntry<Route, Int>],
  at: Size,
  links: [Link],
  lines: [Line],
) {
  require fit(lots, lines), at < totals.size, every total in totals { total.value > 0 }

  spec left = totals[at].key.left
  spec right = totals[at].key.right

  require left < lines.size, right < lines.size
  require every pick: Pick { totaled(totals, pick) == placed(lots, pick, lines) }
  require every pick: Pick { carried(links, pick) == totaled(totals[..at], pick) }

  claim linked_on_right(links, left) + totals[at].value <= lines[left].quantity
  claim linked_on_left(links, right) + totals[at].value <= lines[right].quantity

  prove linked_on_right(links, left) == carried(links, Pick { left })
  prove linked_on_left(links, right) == carried(links, Pick { right })
  prove every pick: Pick { totaled(totals[..at + 1], pick) <= totaled(totals, pick) }
  prove totaled(totals[..at], Pick { left }) + totals[at].value <= totaled(totals, Pick { left })
  prove totaled(totals[..at], Pick { right }) + totals[at].value <= totaled(totals, Pick { right })
  prove placed(lots, Pick { left }, lines) <= units_through(lots, left)
  prove placed(lots, Pick { right }, lines) <= units_through(lots, right)
}

// Picks the solid links on one side of a line.
spec fn solid_on(line: Size, side: Side) -> Pick {
  if side == :left {
    Pick { right: line, is_stated: true }
  } else {
    Pick { left: line, is_stated: true }
  }
}

proof fn one_end_is_all_solid(
  lots: [Lot],
  delivery: Size,
  side: Side,
  partner: Size,
  lines: [Line],
) {
  spec facing = solid_on(partner, if side == :left { :right } else { :left })

  require fit(lots, lines), chains.serve_first(lots, side, :stated, lines)
  require can_link(lines, delivery, side, partner), lines[delivery].document.kind == :delivery
  require are_named(lines[delivery], lines[partner])

  claim placed(lots, solid_on(delivery, side), lines) == lines[delivery].quantity
    or placed(lots, facing, lines) == lines[partner].quantity

  if is_used_up(lots, side, :stated, partner, lines) {
    // Then every unit of the partner is on a solid link.
    prove every lot in lots {
      placed_by(lot, facing, lines) == if lot.chain.has(partner) { lot.units } else { 0 }
    }

    prove placed(lots, facing, lines) == units_through(lots, partner)
  } else {
    prove every lot in lots { not lot.chain.would_rise(side, :stated, partner, lines) }

    // So all of the delivery line's lots are already stated on this side.
    prove every lot in lots {
      placed_by(lot, solid_on(delivery, side), lines)
        == if lot.chain.has(delivery) { lot.units } else { 0 }
    }
  }
}

proof fn links_follow_references(links: [Link], lots: [Lot], lines: [Line]) {
  require fit(lots, lines), chains.put_references_first(lots, lines), carry(links, lots, lines)
  claim follow_references(links, lines)

  prove every delivery: Size {
    every partner: Size {
      every side: Side {
        if can_link(lines, delivery, side, partner)
            and lines[delivery].document.kind == :delivery
            and are_named(lines[delivery], lines[partner]) {
          carried(links, solid_on(delivery, side)) == lines[delivery].quantity
            or carried(links, solid_on(partner, if side == :left { :right } else { :left }))
              == lines[partner].quantity
        }
      }
    }
  } by {
    one_end_is_all_solid(lots, delivery, side, partner, lines)
  }
}
