// What to pay and what to hold on each invoice that isn't paid, as plain text.
import ./findings { Findings }
import ./money { Amount, cost, written }
import ./paperwork { Paperwork }
import ./payments { Draw, Payment, Totals }

type Entry { document: Size, totals: Totals }

// `left_out` counts the paid invoices.
type Contents { listed: List<Entry>, left_out: Size, totals: Totals }
  // The first line adds up exactly the invoices that are listed.
  claim @totals.billed == @listed.sum(entry => entry.totals.billed)
  claim @totals.pay == @listed.sum(entry => entry.totals.pay)
  claim @totals.hold == @listed.sum(entry => entry.totals.hold)

fn Contents.new(findings: Findings) -> Contents {
  spec given = findings.ledger.papers.documents

  // Each invoice that isn't paid is listed once, with its own totals, and the rest are counted.
  claim result.listed.map(entry => entry.document)
    == range_list(0, given.size).filter(at => given[at].kind == :invoice and given[at].paid != true)
  claim every entry in result.listed { findings.totals(entry.document) == entry.totals }
  claim result.left_out == given.count(each => each.kind == :invoice and each.paid == true)

  var listed = List<Entry>(), left_out = 0
  for at, document in findings.ledger.papers.documents {
    if document.kind != :invoice { continue }
    if document.is_paid() {
      left_out += 1
    } else {
      totals = findings.totals(at) else panic("every invoice line has a price")
      listed.push(Entry { document: at, totals })
    }
  }

  Contents { listed, left_out, totals: payments.grand_total(listed.map(entry => entry.totals)) }
}

// Every invoice line must have a price.
pub fn text(findings: Findings) -> Text {
  papers = findings.ledger.papers
  contents = Contents(findings)

  // `-o` knows a statement by its first line, so see outputs.stet before you change it.
  var statement = heading(contents.listed.size.with_noun("invoice", "invoices"), contents.totals)
  if contents.left_out > 0 {
    statement.add("{contents.left_out.with_noun("paid invoice", "paid invoices")} left out\n")
  }

  for entry in contents.listed {
    document = papers.documents[entry.document]
    statement.add("\n{heading(papers.document_name(document.lines[0]), entry.totals)}")
    for position in document.lines {
      line = papers.lines[position]
      payment = findings.payments[position] else panic("every invoice line has a price")
      for row in rows(papers, payment) {
        statement.add("  line {line.number}, {line.item}: {row}\n")
      }
    }

    for remark in findings.remarks_by_document[entry.document] { statement.add("  {remark}\n") }
  }

  statement
}

// The first line is one of these, so `-o` depends on this wording.
fn heading(name: Str, totals: Totals) -> Text {
  "{name}: billed {written(totals.billed)}, {totals.label()}\n"
}

fn rows(papers: Paperwork, payment: Payment) -> List<Text> {
  var texts = List<Text?>()
  for draw in payment.draws {
    order = papers.line_name(draw.order)
    units = draw.payable()
    if units > 0 {
      texts.push("pay {for_units(payment.pay(draw), units)} on {order} ({basis(draw)})")
    }

    texts.push(hold_row(payment.excess(draw), units, "priced above {order}"))
    for repeat in draw.repeats {
      reason = "on {order} that {papers.line_name(repeat.paid_line)} may have paid for"
      texts.push(hold_row(cost(repeat.units, payment.price), repeat.units, reason))
    }
  }

  (not_ordered, never_arrived) = (payment.not_ordered, payment.never_arrived)
  texts.push(hold_row(cost(not_ordered, payment.price), not_ordered, "not ordered"))
  texts.push(hold_row(cost(never_arrived, payment.price), never_arrived, "never arrived"))
  texts.filter_map(row => row)
}

fn basis(draw: Draw) -> Text {
  links = if draw.is_stated { "stated" } else { "inferred" }
  if draw.order_price is none { "{links}, price not checked" } else { links }
}

fn hold_row(amount: Amount, units: Int, reason: Str) -> Text? {
  if amount == 0 { none } else { "hold {for_units(amount, units)} {reason}" }
}

fn for_units(amount: Amount, units: Int) -> Text { "{written(amount)} for {units.with_commas()}" }
