// Writes the statement a second way, from the links and one unit at a time. It takes the repeats
// as given, since repeats.tests has their model.
import random
import ./ledger { Ledger }
import ./repeats { Repeat }
import ./report
import ./samples { marked, papers_of, priced_rows, repeats_in, some_invoices }
import ./tracing_model { Unit, billed_units, has_dash }

fn shown(cents: Int) -> Text { "{(cents / 100).with_commas()}.{(cents % 100).zero_pad(2)}" }

type Model { billed: Int = 0, pay: Int = 0, rows: Text = "", overcharges: List<Text> = [] }

fn Model.heading(self, name: Str) -> Text {
  "{name}: billed {shown(@billed)}, pay {shown(@pay)}, hold {shown(@billed - @pay)}\n"
}

fn Model.hold(edit self, start: Str, units: Int, price: Int, reason: Str) {
  if units * price > 0 {
    @rows.add("{start} hold {shown(units * price)} for {units} {reason}\n")
  }
}

fn Model.add_line(edit self, ledger: Ledger, at: Size, units: [Unit], repeated: [Repeat]) {
  papers = ledger.papers
  line = papers.lines[at]
  price = line.price else panic("the samples price every invoice line")
  start = "  line {line.number}, {line.item}:"
  @billed += line.quantity * price
  for position, order in papers.lines {
    drawn = units.filter(unit => unit.order == position)
    if drawn.is_empty() { continue }
    name = papers.line_name(position)
    var basis: Text = if drawn.any(unit => has_dash(ledger, unit)) { "inferred" } else { "stated" }
    if order.price is none { basis.add(", price not checked") }

    var paid = price
    if order.price is some(agreed) and agreed < price {
      paid = agreed
      @overcharges.push(
        "  {papers.line_name(at)} charges {shown(price)} each, but {name} says {shown(agreed)}."
      )
    }

    held = repeated.filter(repeat => repeat.invoice == at and repeat.order == position)
    count = drawn.size - held.sum(repeat => repeat.units)
    @pay += count * paid
    if count > 0 {
      @rows.add("{start} pay {shown(count * paid)} for {count} on {name} ({basis})\n")
    }

    @hold(start, count, price - paid, "priced above {name}")
    for repeat in held {
      payer = papers.line_name(repeat.paid_line)
      @hold(start, repeat.units, price, "on {name} that {payer} may have paid for")
    }
  }

  @hold(start, units.count(unit => unit.order is none), price, "not ordered")
  @hold(start, line.quantity - units.size, price, "never arrived")
}

test "the statement is the slow model's, and ends each invoice with the report's remarks" (
  seed: u64,
) {
  var rng = random.new(seed)
  has_marks = each(false, true)
  for _ in 0..5 {
    given = priced_rows(edit rng)
    paid_invoices: List<Text> = if has_marks { some_invoices(edit rng) } else { [] }
    papers = papers_of(if has_marks { marked(given, paid_invoices) } else { given })
    found = Findings(papers)
    units = billed_units(found.ledger)
    repeated = repeats_in(papers)
    reported = report.text(found)
    var whole = Model {}
    for document in papers.documents {
      if document.kind != :invoice or paid_invoices.has(document.number) { continue }
      var invoice = Model {}
      for at in document.lines {
        invoice.add_line(found.ledger, at, units.filter(unit => unit.invoice == at), repeated)
      }

      remarks: List<Text> = reported.lines()
        .filter(entry => entry.starts_with("  {document.number} "))
        .map(entry => "{entry}")
      expect remarks
        == remarks.filter(remark => not remark.contains(" charges ")) + invoice.overcharges

      whole.billed += invoice.billed
      whole.pay += invoice.pay
      whole.rows.add("\n{invoice.heading(document.number)}{invoice.rows}")
      for remark in remarks { whole.rows.add("{remark}\n") }
    }

    (listed, left_out) = [
      ("3 invoices", ""),
      ("2 invoices", "1 paid invoice left out\n"),
      ("1 invoice", "2 paid invoices left out\n"),
      ("0 invoices", "3 paid invoices left out\n"),
    ][paid_invoices.size]
    expect text(found) == whole.heading(listed) + left_out + whole.rows
  }
}
