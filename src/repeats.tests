import random
import ./ledger { Ledger }
import ./samples { marked, matched, papers_of, priced_rows, repeats_in, some_invoices }
import ./tracing_model { age, billed_units, says }

// The invoices P and Q are paid.
fn held(rows: Str) -> Text {
  papers = papers_of(marked(rows, ["P", "Q"]))
  texts: List<Text> = repeats_in(papers).map(repeat => {
    names = [repeat.invoice, repeat.order, repeat.paid_line].map(at => papers.document_name(at))
    "{repeat.units} of {names[0]} on {names[1]} for {names[2]}"
  })

  texts.sorted().join(", ")
}

const ten_pens = "order,A,pen,10\ndelivery,D,pen,10,A"

test "an invoice that takes a paid one's units repeats them" {
  expect held("{ten_pens}\ninvoice,P,pen,10,A\ninvoice,I,pen,10,A,D") == "10 of I on A for P"
  expect held("{ten_pens}\ninvoice,I,pen,7,A,D\ninvoice,P,pen,7,A,D") == "4 of I on A for P"
  expect held("{ten_pens}\ninvoice,P,pen,7,A,D\ninvoice,I,pen,7,A,D") == ""
}

test "so does one that leaves a paid invoice with a surplus" {
  expect held("order,A,pen,10\ndelivery,D,pen,15,A\ninvoice,I,pen,5\ninvoice,P,pen,10")
    == "5 of I on A for P"
}

test "the newest invoice's units are the ones that are held" {
  expect held("{ten_pens}\ninvoice,I,pen,5,,D\ninvoice,J,pen,5,,D,,2027-01-01\ninvoice,P,pen,6")
    == "1 of J on A for P, 5 of I on A for P"
}

test "a shortfall is set against its own order's goods on any note, and not another's" {
  short = "order,A,pen,20\norder,B,pen,5\ndelivery,D,pen,6,A"
  expect held("{short}\ninvoice,P,pen,10,A\ndelivery,E,pen,5,B\ninvoice,I,pen,5,B,E") == ""
  later = "delivery,E,pen,5,A\ninvoice,I,pen,5,A,E"
  expect held("{short}\ninvoice,P,pen,10,A,D\n{later}") == "4 of I on A for P"
  expect held("{short}\ninvoice,P,pen,10,A\n{later}") == "4 of I on A for P"
}

test "goods that are only guessed to be for another order may be a paid invoice's" {
  rows = "order,A,pen,1\norder,B,pen,1\ndelivery,D,pen,1"
  expect held("{rows}\ninvoice,I,pen,1,B\ninvoice,P,pen,1,A") == "1 of I on B for P"
  expect held("{rows}\ninvoice,I,pen,1,B,D\ninvoice,P,pen,1,A") == ""
}

test "a paid line may have had the units that another paid line has now" {
  rows = "order,A,pen,2\norder,B,pen,1\ndelivery,D,pen,1,A\ninvoice,I,pen,1,,E\n"
    + "invoice,P,pen,1,,D;E\ninvoice,Q,pen,1,,D"
  expect held("{rows}\ndelivery,E,pen,1,B") == "1 of I on B for P"
  expect held("{rows}\ndelivery,E,pen,1,A") == "1 of I on A for Q"
}

test "a paid line isn't pushed off its own order to free a duplicate" {
  rows = "order,A,pen,2\ndelivery,D,pen,2,A\norder,B,pen,1\ndelivery,E,pen,1"
  expect held("{rows}\ninvoice,P,pen,1,A\ninvoice,Q,pen,1,A\ninvoice,I,pen,1,A,D")
    == "1 of I on A for Q"
}

test "own orders are those that the line names, or else its notes' orders, or else any" {
  rows = """
    order,A,pen,1
    order,B,pen,1
    delivery,E,pen,1,A
    delivery,F,pen,1,B
    invoice,I,pen,1,A,E
    invoice,J,pen,1,B,F
    """
  (on_a, on_b) = ("1 of I on A for P", "1 of J on B for P")
  expect held("{rows}\ninvoice,P,pen,2,B,D\ndelivery,D,pen,0,A") == on_b
  expect held("{rows}\ninvoice,P,pen,2,A line 2,D") == ""
  expect held("{rows}\ninvoice,P,pen,2,,D\ndelivery,D,pen,0,A\ndelivery,D,ink,1,B") == on_a
  expect held("{rows}\ninvoice,P,pen,2,,D\ndelivery,D,ink,1,B") == on_b
  expect held("{rows}\ninvoice,P,pen,2,,X\ndelivery,D,pen,0,A,,P") == on_a
  expect held("{rows}\ninvoice,P,pen,2,,D\ndelivery,D,pen,0") == "{on_a}, {on_b}"
}

test "a paid line takes its own orders' units at its price first, and no other's for that" {
  (price, expected) = each(("5", "1 of I on A for P"), ("", "1 of I on A for P"), ("4.99", ""))
  rows = """
    order,A,pen,1,,,,,{price}
    order,B,pen,1,,,,,4
    delivery,D,pen,2,A;B
    invoice,I,pen,1,A,D,,,5
    """
  expect held("{rows}\ninvoice,P,pen,1,,D,,,5") == expected
  expect held("{rows}\ninvoice,P,pen,1,B,D,,,5") == ""
  expect held("{rows}\ninvoice,P,pen,1,,D") == ""
}

// The rest is a slow model, written from README.md's rule. It starts from the links, and tries
// every way to count single units toward the paid lines.
type Arrival { order: Size, delivery: Size, invoice: Size? }

// Returns each unit that was both ordered and delivered.
fn arrivals(ledger: Ledger) -> List<Arrival> {
  var billed = billed_units(ledger), units = List<Arrival>()
  for link in ledger.links {
    if ledger.papers.lines[link.left].kind() != :order { continue }
    for _ in 0..link.units {
      at = billed.find_where(unit => unit.order == link.left and unit.delivery == link.right)
      invoice = if at is some(found) { some(billed.remove(found).invoice) } else { none }
      units.push(Arrival { order: link.left, delivery: link.right, invoice })
    }
  }

  units
}

fn may_have_had(ledger: Ledger, paid_line: Size, unit: Arrival) -> Bool {
  lines = ledger.papers.lines
  (line, order, delivery) = (lines[paid_line], lines[unit.order], lines[unit.delivery])
  if line.item != delivery.item { return false }
  of_delivery = says(line, delivery) + says(delivery, line)
  if unit.invoice == paid_line or of_delivery.has(true) { return true }
  of_order = says(line, order) + says(order, line)
  is_guess = ledger.links.any(link => {
    link.left == unit.order and link.right == unit.delivery and not link.is_stated
  })

  of_delivery.is_empty() and (of_order.is_empty() or of_order.has(true) or is_guess)
}

fn is_own_order(lines: [Line], line: Line, order: Line) -> Bool {
  if not says(line, order).is_empty() { return says(line, order).has(true) }
  notes = lines.filter(note => {
    note.kind() == :delivery
      and (says(line, note).has(true) or (note.item == line.item and says(note, line).has(true)))
  })

  for rows in [notes.filter(note => note.item == line.item), notes] {
    said = rows.flat_map(note => says(note, order))
    if not said.is_empty() { return said.has(true) }
  }

  true
}

fn is_dear_enough(order: Line, line: Line) -> Bool {
  (some(agreed), some(charged)) = (order.price, line.price) else return true
  agreed >= charged
}

type Suitability = own_at_its_price | own | other

// It's none if the unit can't count toward the paid line.
fn suitability(ledger: Ledger, units: [Arrival], paid_line: Size, unit: Arrival) -> Suitability? {
  lines = ledger.papers.lines
  (line, order) = (lines[paid_line], lines[unit.order])
  is_in_order = line.quantity
    == units.count(each => each.invoice == paid_line and is_dear_enough(lines[each.order], line))
  if is_in_order and unit.invoice == paid_line { return :own_at_its_price }
  is_own = order.item == line.item and is_own_order(lines, line, order)
  if not (may_have_had(ledger, paid_line, unit) or (is_own and not is_in_order)) { return none }
  if not is_own { :other } else if is_dear_enough(order, line) { :own_at_its_price } else { :own }
}

// One way to count the units so far. `spared` says of each whether no unpaid invoice lost it.
type Count { units: Int = 0, own: Int = 0, at_price: Int = 0, spared: List<Bool> = [] }

fn Count.merit(self) -> (Int, Int, Int, Int, List<Bool>) {
  (@units, @own, @at_price, @spared.count(is_spared => is_spared), @spared)
}

fn keep_best(edit best: Map<List<Int>, Count>, left: List<Int>, count: Count) {
  if best.get(left) is some(known) and known.merit() >= count.merit() { return }
  best[left] = count
}

// The oldest units must come first.
fn best_count(ledger: Ledger, paid_lines: [Size], units: [Arrival]) -> Count {
  // It keeps the best count for each list of what the paid lines have left to count.
  var best = Map<List<Int>, Count>()
  best[paid_lines.map(line => Int(ledger.papers.lines[line].quantity))] = Count {}
  for unit in units {
    is_due = unit.invoice is some(line) and not paid_lines.has(line)
    suits = paid_lines.map(line => suitability(ledger, units, line, unit))
    var next = Map<List<Int>, Count>()
    for left, count in best {
      keep_best(edit next, left, Count { ..count, spared: count.spared + [true] })
      for payer, wanted in left {
        suit = suits[payer] else continue
        if wanted == 0 { continue }
        var fewer = copy left
        fewer[payer] -= 1
        keep_best(edit next, fewer, Count {
          units: count.units + 1,
          own: count.own + if suit == :other { 0 } else { 1 },
          at_price: count.at_price + if suit == :own_at_its_price { 1 } else { 0 },
          spared: count.spared + [not is_due],
        })
      }
    }

    best = next
  }

  best.values().max_by(count => count.merit()) else panic("counting nothing is one way")
}

test "just the units that the slow model gives to paid invoices are repeats" (seed: u64) {
  var rng = random.new(seed)
  for _ in 0..10 {
    paid = some_invoices(edit rng)
    papers = papers_of(marked(priced_rows(edit rng), paid))
    ledger = matched(papers)
    paid_lines = papers.documents.filter(each => paid.has(each.number)).flat_map(each => each.lines)
    units = arrivals(ledger).sorted_by(unit => {
      (age(papers, unit.invoice else unit.delivery), age(papers, unit.order))
    })

    var expected = List<Arrival>()
    for at, is_spared in best_count(ledger, paid_lines, units).spared {
      if not is_spared { expected.push(units[at]) }
    }

    var found = List<(Size?, Size)>()
    for repeat in repeats_in(papers) {
      found.grow_by(repeat.units, (repeat.invoice, repeat.order))
      expect paid_lines.has(repeat.paid_line)
      expect units.any(unit => {
        (unit.invoice, unit.order) == (some(repeat.invoice), repeat.order)
          and suitability(ledger, units, repeat.paid_line, unit) is not none
      })
    }

    expect found.size == expected.size
    for pair in found {
      expect found.count(each => each == pair)
        == expected.count(unit => (unit.invoice, unit.order) == pair)
    }
  }
}
