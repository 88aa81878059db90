// Paperwork for the tests of several modules.
import random
import ./chains { Lot }
import ./clusters { Cluster }
import ./ledger { Ledger }
import ./linking
import ./matching
import ./paperwork { Kind, Paperwork }
import ./reading
import ./repeats { Repeat }
import ./tracing { Dashes }

const heading =
  "kind,document,item,quantity,order_ref,delivery_ref,invoice_ref,date,unit_price,paid"

fn padded(row: Str) -> Text { "{row}{",".repeat(heading.count(",") - row.count(","))}" }

// A row may leave out the cells at its end.
pub fn papers_of(rows: Str) -> Paperwork {
  var papers = Paperwork()
  text = "{heading}\n" + rows.lines().map(row => "{padded(row)}\n").join("")
  _ = reading.read_into(edit papers, text) catch e { panic("a bad sample: {e.message}") }
  papers
}

type Odds { times: Int = 1, out_of: Int }

fn Odds.come_up(self, edit rng: random.Rng) -> Bool { rng.below(@out_of) < @times }

// How a generator fills reference cells.
type Habits {
  backward: Odds,           // that a cell for an earlier kind of document has references
  forward: Odds,            // that a cell for a later kind has
  length: Length,           // how many such a cell has
  to_a_line: Odds? = none,  // that a reference names one line
}

// An open-ended cell gets another reference for as long as its odds keep coming up.
type Length = up_to(Int) | open_ended

// Returns a row's three reference cells. `counts` says how many numbers each kind is drawn from.
fn Habits.cells(self, own_kind: Kind, counts: [Int], edit rng: random.Rng) -> Text {
  cells: List<Text> = Kind.all.map(kind => {
    if kind == own_kind { return "" }
    odds = if Int(kind) < Int(own_kind) { @backward } else { @forward }
    count = counts[Int(kind)]
    var cell = ""
    match @length {
      :up_to(most) => if odds.come_up(edit rng) {
        for _ in 0..=rng.below(most) { cell.add(@reference(kind, count, edit rng)) }
      }
      :open_ended => while odds.come_up(edit rng) { cell.add(@reference(kind, count, edit rng)) }
    }

    cell
  })

  cells.join(",")
}

fn Habits.reference(self, kind: Kind, count: Int, edit rng: random.Rng) -> Text {
  has_line = @to_a_line is some(odds) and odds.come_up(edit rng)
  line = if has_line { " line {1 + rng.below(2)}" } else { "" }
  "{kind.name}{rng.below(count)}{line};"
}

// A few documents whose references are arbitrary, so that they often clash or name what isn't
// there.
pub fn messy_papers(edit rng: random.Rng) -> Paperwork {
  habits = Habits {
    backward: Odds { out_of: 2 },
    forward: Odds { out_of: 10 },
    length: :open_ended,
    to_a_line: Odds { out_of: 4 },
  }

  var rows = ""
  document_count = 2 + rng.below(4)
  for _ in 0..rng.below(16) {
    kind = Kind.all[rng.below(3)]
    number = rng.below(document_count)
    goods = "item{rng.below(2)},{rng.below(5)}"
    references = habits.cells(kind, [document_count; 3], edit rng)
    date = if rng.below(2) == 0 { "2027-0{1 + number}-01" } else { "" }
    rows.add("{kind.name},{kind.name}{number},{goods},{references},{date}\n")
  }

  papers_of(rows)
}

// One item on up to three documents of each kind, so that references compete for a few units.
pub fn crowded_papers(edit rng: random.Rng) -> Paperwork {
  habits = Habits { backward: Odds { out_of: 2 }, forward: Odds { out_of: 8 }, length: :up_to(2) }
  var rows = ""
  document_count = 2 + rng.below(2)
  for kind in Kind.all {
    for number in 0..document_count {
      if rng.below(8) == 0 { continue }
      quantity = 1 + rng.below(5) / 4
      references = habits.cells(kind, [document_count; 3], edit rng)
      rows.add("{kind.name},{kind.name}{number},pen,{quantity},{references}\n")
    }
  }

  papers_of(rows)
}

// One item on a few larger deliveries, where invoices that name an order and a delivery note meet
// others that leave one or both out.
pub fn contested_papers(edit rng: random.Rng) -> Paperwork {
  var rows = List<Text>()
  counts = [2 + rng.below(2), 1 + rng.below(3), 2 + rng.below(3)]
  with_one_missing = counts.map(count => count + 1)
  for kind in Kind.all {
    (most_units, references_in_six) = [(2, 2), (3, 1), (2, 4)][Int(kind)]
    odds = Odds { times: references_in_six, out_of: 6 }
    habits = Habits { backward: odds, forward: odds, length: :up_to(2) }
    for number in 0..counts[Int(kind)] {
      quantity = 1 + rng.below(most_units)
      references = habits.cells(kind, with_one_missing, edit rng)
      rows.push("{kind.name},{kind.name}{number},pen,{quantity},{references}")
    }
  }

  rng.shuffle(edit rows)
  papers_of(rows.join("\n"))
}

// Small orders and invoices, in any order, that share a few larger deliveries. Every invoice line
// has a price, which is its row's last cell.
pub fn priced_rows(edit rng: random.Rng) -> Text {
  habits = Habits {
    backward: Odds { out_of: 2 },
    forward: Odds { out_of: 6 },
    length: :up_to(3),
    to_a_line: Odds { out_of: 6 },
  }

  var rows = List<Text>()
  document_counts = [3, 1 + rng.below(2), 3]
  for kind in Kind.all {
    for number in 0..document_counts[Int(kind)] {
      date = ["", "2027-01-01", "2027-01-09", "2027-03-01"][rng.below(4)]
      for _ in 0..=rng.below(2) {
        quantity = rng.below(if kind == :delivery { 7 } else { 4 })
        goods = "item{rng.below(6) / 5},{quantity}"
        references = habits.cells(kind, document_counts, edit rng)
        price = ["0", "3.99", "4", "4.5", ""][rng.below(if kind == :invoice { 4 } else { 5 })]
        rows.push("{kind.name},{kind.name}{number},{goods},{references},{date},{price}\n")
      }
    }
  }

  rng.shuffle(edit rows)
  rows.join("")
}

// Adds a `paid` cell to rows that have none. One row of each document in `paid` says yes.
pub fn marked(rows: Str, paid: [Text]) -> Text {
  var seen = Set<Text>(), result = ""
  for row in rows.lines() {
    document = row.split(',').get(1) else panic("a row has a document")
    cell = if seen.has(document) { "" } else if paid.has(document) { "yes" } else { "no" }
    seen.add(document)
    result.add("{padded(row)}{cell}\n")
  }

  result
}

// Any of `priced_rows`'s invoices.
pub fn some_invoices(edit rng: random.Rng) -> List<Text> {
  var numbers = List<Text>()
  for number in 0..3 {
    if rng.below(2) == 0 { numbers.push("invoice{number}") }
  }

  numbers
}

pub fn matched(papers: Paperwork) -> Ledger {
  linking.to_ledger(papers, matching.find_lots(papers))
}

pub fn traced_lots(papers: Paperwork) -> List<Lot> {
  tracing.trace(papers, matching.find_lots(papers), dashes_in(papers))
}

pub fn repeats_in(papers: Paperwork) -> List<Repeat> {
  repeats.find(papers, traced_lots(papers), dashes_in(papers))
}

fn dashes_in(papers: Paperwork) -> Dashes { Dashes(matched(papers).links) }

// It leaves out the remarks, which play no part in arranging a cluster.
pub fn clusters_of(ledger: Ledger) -> List<Cluster> {
  clusters.split(ledger, List.filled(ledger.papers.documents.size, Set<Text>()))
}
