import sim
import tasks
import ./paperwork { Row }

fn sample() -> Ledger {
  var papers = Paperwork()
  papers.add(Row { kind: :order, document: "PO", item: "pen", quantity: 10 })
  papers.add(Row { kind: :delivery, document: "DN", item: "pen", quantity: 6 })
  papers.add(Row { kind: :invoice, document: "INV", item: "pen", quantity: 1000 })
  papers.add(Row { kind: :invoice, document: "INV", item: "ink", quantity: 1 })
  var ledger = Ledger(papers)
  ledger.add(Link { left: 0, right: 1, units: 4, is_stated: true })
  ledger
}

test "what isn't linked hangs as a stub, on each side that faces a column" {
  var ledger = sample()
  ledger.add(Link { left: 1, right: 2, units: 6, is_stated: false })
  expect ledger.stubs(0).map(stub => stub.label()) == ["6 not delivered"]
  expect ledger.stubs(1).map(stub => stub.label()) == ["2 not ordered"]
  expect ledger.stubs(2).map(stub => stub.label()) == ["994 billed, never arrived"]
  expect Gap.all.map(gap => ledger.total(gap)) == [6, 2, 0, 995]
}

fn is_accepted(left: Size, right: Size, units: Quantity) -> Bool {
  _ = tasks.isolated(() => {
    var ledger = sample()
    ledger.add(Link { left, right, units, is_stated: true })
    ledger.links.size
  }) catch _ {
    return false
  }

  true
}

test "a link that would break a rule stops the program" {
  sim.allow_panics(5)
  expect is_accepted(0, 1, 2)
  expect not is_accepted(0, 1, 3)  // The delivery has only two units left.
  expect not is_accepted(0, 1, 0)
  expect not is_accepted(1, 3, 1)  // These are different items.
  expect not is_accepted(0, 2, 1)  // This skips a column.
  expect not is_accepted(1, 0, 1)
}
