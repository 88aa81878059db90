import random
import ./findings { Findings }
import ./samples { papers_of, priced_rows }

// The totals of the last document.
fn outcome(rows: Str) -> Text? {
  found = Findings(papers_of(rows))
  totals(found.payments, (try found.ledger.papers.documents.last()).lines)?.label()
}

const two_prices = "order,A,pen,10,,,,,4\norder,B,pen,10,,,,,5\ndelivery,D,pen,22"

test "a low price never offsets a high one" {
  expect outcome("{two_prices}\ninvoice,I,pen,20,,,,,4.5") == "pay 85.00, hold 5.00"
}

test "what wasn't ordered or never arrived is held at the invoice's price" {
  expect outcome("{two_prices}\ninvoice,I,pen,25,,,,,3") == "pay 60.00, hold 15.00"
}

test "the invoice's price is paid if the order has none" {
  expect outcome("order,A,pen,2\ndelivery,D,pen,2\ninvoice,I,pen,2,,,,,7") == "pay 14.00, hold 0.00"
}

test "only an invoice whose lines all have prices has totals" {
  expect outcome("order,A,pen,1,,,,,4") is none
  expect outcome("invoice,I,pen,1,,,,,4\ninvoice,I,ink,0") is none
}

test "the largest lines add up exactly" {
  expect outcome("invoice,I,pen,999999999999,,,,,999999999.99\n".repeat(100))
    == "pay 0.00, hold 99,999,999,998,900,000,000,001.00"
}

test "prices never change a link or a stub" (seed: u64) {
  var rng = random.new(seed)
  for _ in 0..5 {
    rows = priced_rows(edit rng)
    priced = Findings(papers_of(rows)).ledger
    plain = Findings(papers_of(rows.lines().map(row => row.cut_last(',').0).join("\n"))).ledger
    expect priced.links == plain.links
    for at, line in plain.papers.lines {
      expect line.price is none and priced.stubs(at) == plain.stubs(at)
    }
  }
}
