// A slow model of whose units are whose, written from README.md's rule. It starts from the links,
// and tries every way to pair a delivery line's single units.
import ./ledger { Ledger }
import ./paperwork { Line, Paperwork }

pub data Unit { order: Size?, delivery: Size, invoice: Size }

pub fn billed_units(ledger: Ledger) -> List<Unit> {
  papers = ledger.papers
  var units = List<Unit>()
  for delivery, line in papers.lines {
    if line.kind() != :delivery { continue }
    var orders = List<Size>(), invoices = List<Size>()
    for link in ledger.links {
      if link.right == delivery { orders.grow_by(link.units, link.left) }
      if link.left == delivery { invoices.grow_by(link.units, link.right) }
    }

    invoices.sort_by(invoice => age(papers, invoice))
    var sources: List<Size?> =
      orders.sorted_by(order => age(papers, order)).map(order => some(order))
    sources.grow_to(line.quantity, none)
    for at, order in first_best(papers.lines, invoices, sources).sources {
      units.push(Unit { order, delivery, invoice: invoices[at] })
    }
  }

  units
}

fn age(papers: Paperwork, line: Size) -> (Text, Size) {
  date = papers.documents[papers.document_of(line)].date else return ("undated", line)
  ("{date}", line)
}

type Way { named: Int = 0, crossed: Int = 0, ordered: Int = 0, sources: List<Size?> = [] }

fn Way.merit(self) -> (Int, Int, Int) { (@named, -@crossed, @ordered) }

fn first_best(lines: [Line], invoices: [Size], sources: [Size?]) -> Way {
  invoice = invoices.first() else return Way {}
  var best = Way { named: -1 }
  for at, source in sources {
    if sources[..at].has(source) { continue }
    var way = first_best(lines, invoices[1..], sources[..at] + sources[at + 1..])
    way.sources.insert(0, source)
    if source is some(order) {
      said = says(lines[invoice], lines[order]) + says(lines[order], lines[invoice])
      way.ordered += 1
      if said.has(true) { way.named += 1 } else if said.has(false) { way.crossed += 1 }
    }

    if way.merit() > best.merit() { best = way }
  }

  best
}

// For each of a line's references to the other's kind, whether it's to the other.
fn says(line: Line, other: Line) -> List<Bool> {
  line.references.filter(each => each.document.kind == other.kind()).map(each => {
    each.document == other.document and (each.line_number else other.number) == other.number
  })
}
