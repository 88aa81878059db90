// The proof that pairing a delivery line's units again leaves each partner with as many as before.
part of tracing

spec fn units_of(listed: [Partner], line: Size?) -> Int {
  listed.sum(partner => if partner.line == line { partner.units } else { 0 })
}

// `place` gives the position of a share's partner.
proof fn shares_keep_partners(shares: [Share], listed: [Partner], place: fn(Share) -> Size) {
  require every at, partner in listed {
    shares.sum(share => if place(share) == at { share.units } else { 0 }) == partner.units
  }

  claim every line: Size? {
    units_of(listed, line) == shares.sum(share => {
      if place(share) < listed.size and listed[place(share)].line == line { share.units } else { 0 }
    })
  }

  if listed.size > 0 {
    shares_keep_partners(shares, listed[..listed.size - 1], place)
  }
}

pub proof fn lots_follow_their_links(lots: [Lot], links: [Link], lines: [Line]) {
  require chains.fit(lots, lines), linking.carry(links, lots, lines)
  claim follow_links(lots, links, lines)

  prove every at: Size {
    linked_on_right(links, at) == carried(links, Pick { left: at })
      and linked_on_left(links, at) == carried(links, Pick { right: at })
  }

  prove every at, line in lines {
    if line.document.kind == :order {
      units_on(lots, Leg { side: :left, partner: at }) == placed(lots, Pick { left: at }, lines)
    }
  }

  prove every at, line in lines {
    if line.document.kind == :invoice {
      units_on(lots, Leg { side: :right, partner: at }) == placed(lots, Pick { right: at }, lines)
    }
  }

  prove every at, line in lines {
    if line.document.kind == :delivery { follow_delivery(lots, links, at, line.quantity) }
  } by {
    lots_follow_a_delivery(lots, links, lines, at)
  }
}

proof fn lots_follow_a_delivery(lots: [Lot], links: [Link], lines: [Line], delivery: Size) {
  require chains.fit(lots, lines), linking.carry(links, lots, lines)
  require delivery < lines.size, lines[delivery].document.kind == :delivery
  claim follow_delivery(lots, links, delivery, lines[delivery].quantity)

  prove linked_on_left(links, delivery) == carried(links, Pick { right: delivery })
  prove units_on(lots, Leg { side: :left, partner: none, delivery })
      + placed(lots, Pick { right: delivery }, lines)
    == chains.units_through(lots, delivery)
  prove every partner: Size {
    units_on(lots, Leg { side: :left, partner, delivery })
        == placed(lots, Pick { left: partner, right: delivery }, lines)
      and units_on(lots, Leg { side: :right, partner, delivery })
        == placed(lots, Pick { left: delivery, right: partner }, lines)
  }
}
