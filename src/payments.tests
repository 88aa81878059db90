import random
import ./findings { Findings }
import ./samples { marked, papers_of, priced_rows }

// The totals of the last document.
fn outcome(rows: Str) -> Text? {
  found = Findings(papers_of(rows))
  totals(found.payments, (try found.ledger.papers.documents.last()).lines)?.label()
}

const two_prices = "order,A,pen,10,,,,,4\norder,B,pen,10,,,,,5\ndelivery,D,pen,22"

test "a low price never offsets a high one" {
  expect outcome("{two_prices}\ninvoice,I,pen,20,,,,,4.5") == "pay 85.00, hold 5.00"
}

test "what wasn't ordered or never arrived is held at the invoice's price" {
  expect outcome("{two_prices}\ninvoice,I,pen,25,,,,,3") == "pay 60.00, hold 15.00"
}

test "the invoice's price is paid if the order has none" {
  expect outcome("order,A,pen,2\ndelivery,D,pen,2\ninvoice,I,pen,2,,,,,7") == "pay 14.00, hold 0.00"
}

test "only an invoice whose lines all have prices has totals" {
  expect outcome("order,A,pen,1,,,,,4") is none
  expect outcome("invoice,I,pen,1,,,,,4\ninvoice,I,ink,0") is none
}

test "the largest lines add up exactly" {
  expect outcome("invoice,I,pen,999999999999,,,,,999999999.99\n".repeat(100))
    == "pay 0.00, hold 99,999,999,998,900,000,000,001.00"
}

test "prices never change a link or a stub" (seed: u64) {
  var rng = random.new(seed)
  for _ in 0..5 {
    rows = priced_rows(edit rng)
    priced = Findings(papers_of(rows)).ledger
    plain = Findings(papers_of(rows.lines().map(row => row.cut_last(',').0).join("\n"))).ledger
    expect priced.links == plain.links
    for at, line in plain.papers.lines {
      expect line.price is none and priced.stubs(at) == plain.stubs(at)
    }
  }
}

// The buyer's papers so far, and the invoices that she has marked as paid.
type History { rows: Text = "", paid: List<Text> = [] }

fn History.add(edit self, row: Str) { @rows.add("{row}\n") }

// Adds a week's invoice, with any date. She pays it if nothing on it is held, and then this is
// true.
fn History.receive_invoice(
  edit self,
  week: Int,
  units: Int,
  price: Int,
  references: Str,
  edit rng: random.Rng,
) -> Bool {
  date = ["", "2027-01-01", "2027-01-09"][rng.below(3)]
  @add("invoice,I{week},pen,{units},{references},,{date},{price}")
  is_due = outcome(marked(@rows, @paid)) == "pay {units * price}.00, hold 0.00"
  if is_due { @pay(week) }
  is_due
}

fn History.pay(edit self, week: Int) { @paid.push("I{week}") }

test "paying week by week never pays for more units than were ordered and delivered" (seed: u64) {
  var rng = random.new(seed)
  for _ in 0..10 {
    ordered = 1 + rng.below(6)
    delivered = 1 + rng.below(6)
    var history = History {}, spent = 0
    history.add("order,A,pen,{ordered},,,,,4")
    history.add("delivery,D,pen,{delivered},A")
    for week in 0..5 {
      units = 1 + rng.below(4)
      references = ["A,D", "A,", ",D", ","][rng.below(4)]
      if history.receive_invoice(week, units, 4, references, edit rng) { spent += units }
    }

    expect spent <= min(ordered, delivered)
  }
}

// Notes may leave out their order. An invoice names its own, and perhaps a note that hasn't come.
// Now and then she pays one in advance.
test "she's never told to pay for more of an order than is left to pay for" (seed: u64) {
  var rng = random.new(seed)
  for _ in 0..10 {
    var history = History {}, unpaid = List.filled_by(2, _ => 1 + rng.below(4))
    for order, units in unpaid { history.add("order,O{order},pen,{units},,,,,4") }
    for week in 0..8 {
      (order, units) = (rng.below(2), 1 + rng.below(3))
      if rng.below(2) == 0 {
        named = if rng.below(2) == 0 { "O{order}" } else { "" }
        history.add("delivery,D{order}-{rng.below(2)},pen,{units},{named}")
        continue
      }

      note = if rng.below(2) == 0 { "D{order}-{rng.below(2)}" } else { "" }
      if history.receive_invoice(week, units, 4, "O{order},{note}", edit rng) {
        expect units <= unpaid[order]
        unpaid[order] -= units
      } else if rng.below(4) == 0 {
        history.pay(week)
        unpaid[order] -= units
      }
    }
  }
}

// An invoice charges some order's price, and may not say which.
test "paying week by week costs no more than the orders do, unless one is overbilled" (seed: u64) {
  var rng = random.new(seed)
  for _ in 0..10 {
    prices = List.filled_by(3, _ => 3 + rng.below(3))
    ordered = List.filled_by(3, _ => 1 + rng.below(2))
    var history = History {}, money_left = 0, units_left = ordered.sum()
    history.add("delivery,D,pen,6,O0;O1;O2")
    for order, price in prices {
      history.add("order,O{order},pen,{ordered[order]},,,,,{price}")
      money_left += ordered[order] * price
    }

    var unnamed = copy ordered
    for week in 0..8 {
      (order, units) = (rng.below(3), 1 + rng.below(2))
      references = ["O{order},D", "O{order},", ",D", ","][rng.below(4)]
      if not history.receive_invoice(week, units, prices[order], references, edit rng) { continue }
      money_left -= units * prices[order]
      units_left -= units
      if references.starts_with("O") { unnamed[order] -= units }
    }

    expect (units_left >= 0 and money_left >= 0) or unnamed.any(units => units < 0)
  }
}

// This is a limit that README.md gives. P names B, and may have been paid for A's unit too.
test "what a paid line bills beyond its own orders counts at any price, or not at all" {
  rows = "order,A,pen,1,,,,,5\norder,B,pen,1,,,,,4\ndelivery,D,pen,3,A;B;C"
  last = "invoice,I,pen,1,A,D,,,5"
  expect outcome("{rows}\norder,C,pen,1,,,,,3\ninvoice,P,pen,2,B,D,,,4,yes\n{last}")
    == "pay 5.00, hold 0.00"
  expect outcome("{rows}\ninvoice,P,pen,2,B,,,,4,yes\n{last}") == "pay 5.00, hold 0.00"
}
