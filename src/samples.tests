// Paperwork for the tests of several modules.
import random
import ./chains { Lot }
import ./clusters { Cluster }
import ./ledger { Ledger }
import ./linking
import ./matching
import ./paperwork { Kind, Paperwork }
import ./reading
import ./repeats { Repeat }
import ./tracing { Dashes }

const heading =
  "kind,document,item,quantity,order_ref,delivery_ref,invoice_ref,date,unit_price,paid"

fn padded(row: Str) -> Text { "{row}{",".repeat(heading.count(",") - row.count(","))}" }

// A row may leave out the cells at its end.
pub fn papers_of(rows: Str) -> Paperwork {
  var papers = Paperwork()
  text = "{heading}\n" + rows.lines().map(row => "{padded(row)}\n").join("")
  _ = reading.read_into(edit papers, text) catch e { panic("a bad sample: {e.message}") }
  papers
}

// A few documents whose references are arbitrary, so that they often clash or name what isn't
// there.
pub fn messy_papers(edit rng: random.Rng) -> Paperwork {
  var rows = ""
  document_count = 2 + rng.below(4)
  for _ in 0..rng.below(16) {
    kind = Kind.all[rng.below(3)]
    number = rng.below(document_count)
    rows.add("{kind.name},{kind.name}{number},item{rng.below(2)},{rng.below(5)}")
    for other in Kind.all {
      rows.add(",")
      one_in = if Int(other) < Int(kind) { 2 } else { 10 }
      while other != kind and rng.below(one_in) == 0 {
        line = if rng.below(4) == 0 { " line {1 + rng.below(2)}" } else { "" }
        rows.add("{other.name}{rng.below(document_count)}{line};")
      }
    }

    if rng.below(2) == 0 { rows.add(",2027-0{1 + number}-01") }
    rows.add("\n")
  }

  papers_of(rows)
}

// One item on up to three documents of each kind, so that references compete for a few units.
pub fn crowded_papers(edit rng: random.Rng) -> Paperwork {
  var rows = ""
  document_count = 2 + rng.below(2)
  for kind in Kind.all {
    for number in 0..document_count {
      if rng.below(8) == 0 { continue }
      rows.add("{kind.name},{kind.name}{number},pen,{1 + rng.below(5) / 4}")
      for other in Kind.all {
        rows.add(",")
        one_in = if Int(other) < Int(kind) { 2 } else { 8 }
        if other == kind or rng.below(one_in) != 0 { continue }
        for _ in 0..=rng.below(2) { rows.add("{other.name}{rng.below(document_count)};") }
      }

      rows.add("\n")
    }
  }

  papers_of(rows)
}

// One item on a few larger deliveries, where invoices that name an order and a delivery note meet
// others that leave one or both out.
pub fn contested_papers(edit rng: random.Rng) -> Paperwork {
  var rows = List<Text>()
  counts = [2 + rng.below(2), 1 + rng.below(3), 2 + rng.below(3)]
  for kind in Kind.all {
    (most_units, references_in_six) = [(2, 2), (3, 1), (2, 4)][Int(kind)]
    for number in 0..counts[Int(kind)] {
      var row = "{kind.name},{kind.name}{number},pen,{1 + rng.below(most_units)}"
      for other in Kind.all {
        row.add(",")
        if other == kind or rng.below(6) >= references_in_six { continue }
        for _ in 0..=rng.below(2) { row.add("{other.name}{rng.below(counts[Int(other)] + 1)};") }
      }

      rows.push(row)
    }
  }

  rng.shuffle(edit rows)
  papers_of(rows.join("\n"))
}

// Small orders and invoices, in any order, that share a few larger deliveries. Every invoice line
// has a price, which is its row's last cell.
pub fn priced_rows(edit rng: random.Rng) -> Text {
  var rows = List<Text>()
  document_counts = [3, 1 + rng.below(2), 3]
  for kind in Kind.all {
    for number in 0..document_counts[Int(kind)] {
      date = ["", "2027-01-01", "2027-01-09", "2027-03-01"][rng.below(4)]
      for _ in 0..=rng.below(2) {
        quantity = rng.below(if kind == :delivery { 7 } else { 4 })
        var row = "{kind.name},{kind.name}{number},item{rng.below(6) / 5},{quantity}"
        for other in Kind.all {
          row.add(",")
          one_in = if Int(other) < Int(kind) { 2 } else { 6 }
          if other == kind or rng.below(one_in) != 0 { continue }
          for _ in 0..=rng.below(3) {
            line = if rng.below(6) == 0 { " line {1 + rng.below(2)}" } else { "" }
            row.add("{other.name}{rng.below(document_counts[Int(other)])}{line};")
          }
        }

        price = ["0", "3.99", "4", "4.5", ""][rng.below(if kind == :invoice { 4 } else { 5 })]
        rows.push("{row},{date},{price}\n")
      }
    }
  }

  rng.shuffle(edit rows)
  rows.join("")
}

// Adds a `paid` cell to rows that have none. One row of each document in `paid` says yes.
pub fn marked(rows: Str, paid: [Text]) -> Text {
  var seen = Set<Text>(), result = ""
  for row in rows.lines() {
    document = row.split(',').get(1) else panic("a row has a document")
    cell = if seen.has(document) { "" } else if paid.has(document) { "yes" } else { "no" }
    seen.add(document)
    result.add("{padded(row)}{cell}\n")
  }

  result
}

// Any of `priced_rows`'s invoices.
pub fn some_invoices(edit rng: random.Rng) -> List<Text> {
  var numbers = List<Text>()
  for number in 0..3 {
    if rng.below(2) == 0 { numbers.push("invoice{number}") }
  }

  numbers
}

pub fn matched(papers: Paperwork) -> Ledger {
  linking.to_ledger(papers, matching.find_lots(papers))
}

pub fn traced_lots(papers: Paperwork) -> List<Lot> {
  tracing.trace(papers, matching.find_lots(papers), dashes_in(papers))
}

pub fn repeats_in(papers: Paperwork) -> List<Repeat> {
  repeats.find(papers, traced_lots(papers), dashes_in(papers))
}

fn dashes_in(papers: Paperwork) -> Dashes { Dashes(matched(papers).links) }

// It leaves out the remarks, which play no part in arranging a cluster.
pub fn clusters_of(ledger: Ledger) -> List<Cluster> {
  clusters.split(ledger, List.filled(ledger.papers.documents.size, Set<Text>()))
}
