// A slow model of whose units are whose, written from README.md's rule. It starts from the links,
// and tries every way to pair a delivery line's single units.
import ./ledger { Ledger }
import ./paperwork { Line, Paperwork }

pub data Unit { order: Size?, delivery: Size, invoice: Size }

pub fn has_dash(ledger: Ledger, unit: Unit) -> Bool {
  ledger.links.any(link => {
    is_first = link.left == unit.order and link.right == unit.delivery
    is_second = link.left == unit.delivery and link.right == unit.invoice
    not link.is_stated and (is_first or is_second)
  })
}

pub fn billed_units(ledger: Ledger) -> List<Unit> {
  papers = ledger.papers
  var units = List<Unit>()
  for delivery, line in papers.lines {
    if line.kind() != :delivery { continue }
    var orders = List<Size>(), invoices = List<Size>()
    for link in ledger.links {
      if link.right == delivery { orders.grow_by(link.units, link.left) }
      if link.left == delivery { invoices.grow_by(link.units, link.right) }
    }

    invoices.sort_by(invoice => age(papers, invoice))
    var sources: List<Size?> =
      orders.sorted_by(order => age(papers, order)).map(order => some(order))
    sources.grow_to(line.quantity, none)
    best = first_best(ledger, delivery, invoices, sources)
    expect best.is_allowed
    for at, order in best.sources { units.push(Unit { order, delivery, invoice: invoices[at] }) }
  }

  units
}

pub fn age(papers: Paperwork, line: Size) -> (Text, Size) {
  date = papers.documents[papers.document_of(line)].date else return ("undated", line)
  ("{date}", line)
}

type Way {
  is_allowed: Bool = true,
  stated: Int = 0,
  named: Int = 0,
  crossed: Int = 0,
  ordered: Int = 0,
  sources: List<Size?> = [],
}

fn Way.merit(self) -> (Bool, Int, Int, Int, Int) {
  (@is_allowed, @stated, @named, -@crossed, @ordered)
}

fn first_best(ledger: Ledger, delivery: Size, invoices: [Size], sources: [Size?]) -> Way {
  lines = ledger.papers.lines
  invoice = invoices.first() else return Way {}
  var best = Way { is_allowed: false }
  for at, source in sources {
    if sources[..at].has(source) { continue }
    var way = first_best(ledger, delivery, invoices[1..], sources[..at] + sources[at + 1..])
    way.sources.insert(0, source)
    if source is some(order) {
      said = says(lines[invoice], lines[order]) + says(lines[order], lines[invoice])
      way.ordered += 1
      if said.has(true) {
        way.named += 1
        if [order, invoice].any(end => {
          (says(lines[end], lines[delivery]) + says(lines[delivery], lines[end])).has(true)
        }) {
          way.stated += 1
        }
      } else if said.has(false) {
        way.crossed += 1
        if has_dash(ledger, Unit { order, delivery, invoice }) { way.is_allowed = false }
      }
    }

    if way.merit() > best.merit() { best = way }
  }

  best
}

// For each of a line's references to the other's kind, whether it's to the other.
pub fn says(line: Line, other: Line) -> List<Bool> {
  line.references.filter(each => each.document.kind == other.kind()).map(each => {
    each.document == other.document and (each.line_number else other.number) == other.number
  })
}
