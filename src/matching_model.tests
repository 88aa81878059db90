// Checks the matcher on generated paperwork, against rules that are worked out here unit by unit.
import random
import ./chains { Chain }
import ./ledger { Gap, Side }
import ./matching
import ./paperwork { Kind, Line, Paperwork }
import ./samples { contested_papers, crowded_papers, matched, messy_papers, papers_of, traced_lots }

fn written(line: Line, kind: Kind) -> List<Text> {
  line.references.map(each => each.as_written).filter(text => text.starts_with(kind.name))
}

fn cites(line: Line, other: Line) -> Bool {
  number = other.document.folded_number
  texts = written(line, other.document.kind)
  texts.has(number) or texts.has("{number} line {other.number}")
}

fn is_cited(a: Line, b: Line) -> Bool { cites(a, b) or cites(b, a) }

fn is_contradicted(a: Line, b: Line) -> Bool {
  not is_cited(a, b) and written(a, b.document.kind).size + written(b, a.document.kind).size > 0
}

fn cite_one_order(a: Line, b: Line) -> Bool {
  written(a, :order).any(ours => {
    written(b, :order).any(theirs => ours.starts_with(theirs) or theirs.starts_with(ours))
  })
}

test "no link goes against a reference, and only references make a link solid" (seed: u64) {
  var rng = random.new(seed)
  papers = messy_papers(edit rng)
  for link in matched(papers).links {
    left = papers.lines[link.left]
    right = papers.lines[link.right]
    expect not is_contradicted(left, right)
    if is_cited(left, right) {
      expect link.is_stated
    } else if link.is_stated {
      expect cite_one_order(left, right)
        or papers.lines.any(third => is_cited(third, left) and is_cited(third, right))
    }
  }
}

test "no guess bills one order for goods that came for another" (seed: u64) {
  var rng = random.new(seed)

  // Few papers have a contradiction that runs through all three columns.
  for _ in 0..20 {
    papers = messy_papers(edit rng)
    for lot in matching.find_lots(papers) {
      (some(order), some(invoice)) = (lot.chain.order, lot.chain.invoice) else continue
      if not is_contradicted(papers.lines[order], papers.lines[invoice]) { continue }
      delivery = papers.lines[lot.chain.delivery]
      expect is_cited(papers.lines[order], delivery) and is_cited(delivery, papers.lines[invoice])
    }
  }
}

fn single_units(papers: Paperwork, kind: Kind) -> List<Line> {
  papers.lines
    .filter(line => line.document.kind == kind)
    .flat_map(line => List.filled(line.quantity, line))
}

// Kuhn's algorithm: finds a partner for one unit, moving others over if it has to.
fn place(
  unit: Int,
  lefts: [Line],
  rights: [Line],
  edit partners: Map<Int, Int>,
  edit tried: Set<Int>,
) -> Bool {
  for at, right in rights {
    if right.item != lefts[unit].item or not is_cited(lefts[unit], right) { continue }
    if not tried.add(at) { continue }
    if partners.get(at) is some(other)
        and not place(other, lefts, rights, edit partners, edit tried) {
      continue
    }

    partners[at] = unit
    return true
  }

  false
}

test "as many units as possible follow a reference from one line to the other" (seed: u64) {
  var rng = random.new(seed)
  papers = messy_papers(edit rng)
  links = matched(papers).links
  for (left_kind, right_kind) in [(Kind.order, Kind.delivery), (Kind.delivery, Kind.invoice)] {
    lefts = single_units(papers, left_kind)
    rights = single_units(papers, right_kind)
    var partners = Map<Int, Int>()
    for unit in 0..lefts.size {
      var tried = Set<Int>()
      _ = place(unit, lefts, rights, edit partners, edit tried)
    }

    cited = links.filter(link => {
      left = papers.lines[link.left]
      left.document.kind == left_kind and is_cited(left, papers.lines[link.right])
    })

    expect cited.sum(link => link.units) == partners.size
  }
}

// Returns the chain of each delivered unit.
fn unit_chains(papers: Paperwork) -> List<Chain> {
  matching.find_lots(papers).flat_map(lot => List.filled(lot.units, lot.chain))
}

fn is_direct(lines: [Line], unit: Chain, partner: Size?) -> Bool {
  partner is some(line) and is_cited(lines[unit.delivery], lines[line])
}

// Whether a unit's link to `partner` would be stated through a third document.
fn is_indirect(lines: [Line], unit: Chain, partner: Line) -> Bool {
  delivery = lines[unit.delivery]
  if is_contradicted(delivery, partner) { return false }
  match if partner.document.kind == :order { unit.invoice } else { unit.order } {
    some(third) => is_cited(lines[third], delivery) and is_cited(lines[third], partner)
    none => cite_one_order(delivery, partner)
  }
}

// Counts one unit's link: as a direct one, as one through a third document, or as both.
fn tally(lines: [Line], unit: Chain, partner: Size) -> (Int, Int) {
  direct = if is_direct(lines, unit, partner) { 1 } else { 0 }
  (direct, if is_indirect(lines, unit, lines[partner]) { 1 } else { 0 })
}

// Tries every line that has a unit to spare, and no line, for each unit.
fn best_tally(lines: [Line], units: [Chain], edit spare: List<Int>) -> (Int, Int) {
  unit = units.first() else return (0, 0)
  var best = best_tally(lines, units[1..], edit spare)
  for partner in 0..lines.size {
    if spare[partner] == 0 { continue }
    own = tally(lines, unit, partner)
    if own == (0, 0) { continue }
    spare[partner] -= 1
    rest = best_tally(lines, units[1..], edit spare)
    spare[partner] += 1
    total = (own.0 + rest.0, own.1 + rest.1)
    if total > best { best = total }
  }

  best
}

// Whether no other choice of partners on one side follows more references. The papers are for one
// item. The other side stays as it is, and so do the units that are `is_pinned`.
fn has_most_stated(papers: Paperwork, side: Side, is_pinned: fn(Chain) -> Bool) -> Bool {
  kind = if side == :left { Kind.order } else { Kind.invoice }
  var spare = papers.lines.map(line => if line.kind() == kind { Int(line.quantity) } else { 0 })
  var free = List<Chain>(), found = (0, 0)
  for unit in unit_chains(papers) {
    if not is_pinned(unit) { free.push(unit) }
    partner = (if side == :left { unit.order } else { unit.invoice }) else continue
    own = tally(papers.lines, unit, partner)
    if is_pinned(unit) { spare[partner] -= 1 } else { found = (found.0 + own.0, found.1 + own.1) }
  }

  found == best_tally(papers.lines, free, edit spare)
}

test "as many units as possible follow references through a third document" (seed: u64) {
  var rng = random.new(seed)
  for _ in 0..50 {
    papers = crowded_papers(edit rng)
    expect has_most_stated(papers, :right, _ => false)

    // Moving a named order could untie its unit's invoice.
    expect has_most_stated(papers, :left, unit => is_direct(papers.lines, unit, unit.order))
  }
}

// Whether a unit with no stated invoice could have one through another order that it names, by
// taking only units that are guessed or hanging.
fn misses_a_tie(papers: Paperwork) -> Bool {
  lines = papers.lines
  var unstated = lines.map(line => Int(line.quantity)), waiting = List<Line>()
  for unit in unit_chains(papers) {
    if unit.order is some(order) and tally(lines, unit, order) != (0, 0) { unstated[order] -= 1 }
    if unit.invoice is some(invoice) and tally(lines, unit, invoice) != (0, 0) {
      unstated[invoice] -= 1
    } else {
      waiting.push(lines[unit.delivery])
    }
  }

  var orders = List<Line>(), invoices = List<Line>()
  for at, line in lines {
    if unstated[at] > 0 and line.kind() == :order { orders.push(line) }
    if unstated[at] > 0 and line.kind() == :invoice { invoices.push(line) }
  }

  waiting.any(delivery => {
    invoices.any(invoice => {
      not is_contradicted(delivery, invoice)
        and orders.any(order => is_cited(order, delivery) and is_cited(order, invoice))
    })
  })
}

// Names neither, one or both of two documents, by two of the bits in `choices`.
fn some_of_two(kind: Kind, choices: Int, cell: Int) -> Text {
  [0, 1]
    .filter(number => ((choices >> (2 * cell + number)) & 1) == 1)
    .map(number => "{kind.name}{number}")
    .join(";")
}

test "with two documents of each kind, no guess takes the order that would tie an invoice" {
  billed = each(1, 2)
  for choices in 0..1 << 12 {
    rows = """
      order,order0,pen,1
      order,order1,pen,1
      delivery,delivery0,pen,1,{some_of_two(:order, choices, 0)}
      delivery,delivery1,pen,1,{some_of_two(:order, choices, 1)}
      invoice,invoice0,pen,{billed},{some_of_two(:order, choices, 2)},{some_of_two(:delivery, choices, 3)}
      invoice,invoice1,pen,1,{some_of_two(:order, choices, 4)},{some_of_two(:delivery, choices, 5)}
      """
    expect not misses_a_tie(papers_of(rows))
  }
}

// Whether `unit`'s invoice is a guess, though the invoice of `other` names its order and delivery
// note, and there bills a unit that's tied to no order of its own.
fn is_taken_from(lines: [Line], unit: Chain, other: Chain) -> Bool {
  (some(order), some(taker), some(invoice)) =
    (unit.order, unit.invoice, other.invoice) else return false
  if tally(lines, unit, taker) != (0, 0) { return false }
  has_its_own = match other.order {
    some(own) => is_cited(lines[own], lines[invoice])
    none => cite_one_order(lines[other.delivery], lines[invoice])
  }

  is_cited(lines[order], lines[invoice]) and is_direct(lines, unit, invoice) and not has_its_own
}

test "no guess takes an order's units from an invoice that names it and their note" (seed: u64) {
  var rng = random.new(seed)
  for _ in 0..50 {
    papers = contested_papers(edit rng)
    units = unit_chains(papers)
    expect not units.any(unit => units.any(other => is_taken_from(papers.lines, unit, other)))
  }
}

test "nor does one when a delivery line's units are paired again for paying" (seed: u64) {
  var rng = random.new(seed)
  for _ in 0..50 {
    papers = contested_papers(edit rng)
    for _, lots in traced_lots(papers).group_by(lot => lot.chain.delivery) {
      expect not lots.any(
        lot => lots.any(other => is_taken_from(papers.lines, lot.chain, other.chain))
      )
    }
  }
}

test "exactly the units that the papers state are on solid links" (seed: u64) {
  var rng = random.new(seed)
  for papers in [messy_papers(edit rng), crowded_papers(edit rng)] {
    var expected = Map<(Size, Size, Bool), Int>()
    for unit in unit_chains(papers) {
      if unit.order is some(order) {
        expected.increment((order, unit.delivery, tally(papers.lines, unit, order) != (0, 0)))
      }

      if unit.invoice is some(invoice) {
        expected.increment((unit.delivery, invoice, tally(papers.lines, unit, invoice) != (0, 0)))
      }
    }

    links = matched(papers).links
    expect links.size == expected.size
    expect links.all(link => expected.get((link.left, link.right, link.is_stated)) == link.units)
  }
}

test "a line that says nothing hangs only if nothing is left for it" (seed: u64) {
  var rng = random.new(seed)
  papers = messy_papers(edit rng)
  if papers.lines.any(line => line.document.kind == :order and line.references.size > 0) { return }
  result = matched(papers)
  for at, invoice in papers.lines {
    if invoice.document.kind != :invoice or invoice.references.size > 0 { continue }
    for other, delivery in papers.lines {
      if delivery.document.kind != :delivery or delivery.item != invoice.item { continue }
      if written(delivery, :invoice).size > 0 { continue }
      expect result.stub(at, :left) is none or result.stub(other, :right) is none
    }
  }
}

// Each batch is really ordered, delivered and billed, but its lines may leave out any reference.
fn honest_rows(edit rng: random.Rng) -> Text {
  var rows = ""
  for _ in 0..=rng.below(10) {
    goods = "item{rng.below(2)},{1 + rng.below(9)}"
    order = "O{rng.below(4)}"
    delivery = "D{rng.below(4)}"
    rows.add("order,{order},{goods}\n")
    rows.add("delivery,{delivery},{goods},{sometimes(order, edit rng)}\n")
    references = "{sometimes(order, edit rng)},{sometimes(delivery, edit rng)}"
    rows.add("invoice,I{rng.below(4)},{goods},{references}\n")
  }

  rows
}

fn sometimes(text: Str, edit rng: random.Rng) -> Text {
  if rng.below(2) == 0 { text } else { "" }
}

test "an honest supplier's papers leave nothing hanging" (seed: u64) {
  var rng = random.new(seed)

  // A poor order of goals may raise a false alarm in only one set of papers in a thousand.
  for _ in 0..50 {
    result = matched(papers_of(honest_rows(edit rng)))
    expect Gap.all.map(gap => result.total(gap)) == [0, 0, 0, 0]
  }
}

test "units that are billed a second time always show as never arrived" (seed: u64) {
  var rng = random.new(seed)
  rows = honest_rows(edit rng)
  references = "{sometimes("O0", edit rng)},{sometimes("D0", edit rng)}"
  result = matched(papers_of("{rows}invoice,again,item0,3,{references}"))
  expect result.total(:never_arrived) >= 3
}
