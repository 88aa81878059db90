import random
import ./samples { matched, papers_of, priced_rows, traced_lots }
import ./tracing_model { Unit, billed_units }

// Lists each invoice's units and their order, which is "-" for a surplus.
fn sources(rows: Str) -> Text {
  papers = papers_of(rows)
  billed: List<Text> = traced_lots(papers).filter_map(lot => {
    order = lot.chain.order.map(line => papers.document_name(line)) else "-"
    "{papers.document_name(try lot.chain.invoice)} {order} {lot.units}"
  })

  billed.sorted().join(", ")
}

const with_surplus = "order,A,pen,10\norder,B,pen,10\ndelivery,D,pen,25,A;B"

test "ordered units are billed before a surplus, from the oldest order" {
  expect sources("{with_surplus}\ninvoice,I,pen,12") == "I A 10, I B 2"
  expect sources("{with_surplus}\ninvoice,I,pen,12\norder,B,ink,1,,,,2999-01-01") == "I A 2, I B 10"
}

test "the oldest invoice is served first, whatever its quantity" {
  expect sources("{with_surplus}\ninvoice,I,pen,10\ninvoice,J,pen,13,,,,2027-01-01")
    == "I - 3, I B 7, J A 10, J B 3"
}

test "a reference comes before age, whichever paper has it" {
  expect sources("{with_surplus}\ninvoice,I,pen,15,,D\ninvoice,J,pen,10,A,D")
    == "I - 5, I B 10, J A 10"
  expect sources("order,A,pen,1,,,J\ndelivery,D,pen,2,A\ninvoice,I,pen,1,,D\ninvoice,J,pen,1,,D")
    == "I - 1, J A 1"
}

test "an invoice that names one order takes a surplus before another order's units" {
  expect sources("{with_surplus}\ninvoice,I,pen,17,A,D") == "I - 5, I A 10, I B 2"
}

test "an older guess doesn't take the order from an invoice that names it and the delivery note" {
  invoices = "invoice,I,pen,1,A\ninvoice,J,pen,1,A,D"
  expect sources("order,A,pen,1\ndelivery,D,pen,2\n{invoices}") == "I - 1, J A 1"

  // Here references state both links, so age decides.
  expect sources("order,A,pen,1\ndelivery,D,pen,2,A\n{invoices}") == "I A 1, J - 1"
}

// J is older, but only I names the delivery note.
test "an invoice isn't paid against its reference on the strength of a guess" {
  expect sources("order,B,pen,1,,D\ndelivery,D,pen,2\ninvoice,J,pen,1,A\ninvoice,I,pen,1,A,D")
    == "I B 1, J - 1"
}

test "each billed unit comes from the order that the slow model gives it" (seed: u64) {
  var rng = random.new(seed)
  for _ in 0..10 {
    papers = papers_of(priced_rows(edit rng))
    var expected = billed_units(matched(papers))
    for lot in traced_lots(papers) {
      invoice = lot.chain.invoice else continue
      unit = Unit { order: lot.chain.order, delivery: lot.chain.delivery, invoice }
      expect expected.count(each => each == unit) == lot.units
      expected.retain(each => each != unit)
    }

    expect expected.is_empty()
  }
}
