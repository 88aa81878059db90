// What to pay and what to hold on each invoice, as plain text.
import ./findings { Findings }
import ./money { Amount, cost, written }
import ./paperwork { Paperwork }
import ./payments { Draw, Payment }

// Every invoice line must have a price.
pub fn text(findings: Findings) -> Text {
  papers = findings.ledger.papers
  invoices = papers.documents.filter(document => document.kind == :invoice)
  all_lines = invoices.flat_map(invoice => invoice.lines)
  var statement = heading(findings, invoices.size.with_noun("invoice", "invoices"), all_lines)

  for at, document in papers.documents {
    if document.kind != :invoice { continue }
    statement.add("\n{heading(findings, papers.document_name(document.lines[0]), document.lines)}")
    for position in document.lines {
      line = papers.lines[position]
      payment = findings.payments[position] else panic("every invoice line has a price")
      for row in rows(papers, payment) {
        statement.add("  line {line.number}, {line.item}: {row}\n")
      }
    }

    for remark in findings.remarks_by_document[at] { statement.add("  {remark}\n") }
  }

  statement
}

fn heading(findings: Findings, name: Str, lines: [Size]) -> Text {
  totals = payments.totals(findings.payments, lines) else panic("every invoice line has a price")
  "{name}: billed {written(totals.billed)}, {totals.label()}\n"
}

fn rows(papers: Paperwork, payment: Payment) -> List<Text> {
  var texts = List<Text?>()
  for draw in payment.draws {
    order = papers.line_name(draw.order)
    texts.push("pay {for_units(payment.pay(draw), draw.units)} on {order} ({basis(draw)})")
    texts.push(hold_row(payment.excess(draw), draw.units, "priced above {order}"))
  }

  (not_ordered, never_arrived) = (payment.not_ordered, payment.never_arrived)
  texts.push(hold_row(cost(not_ordered, payment.price), not_ordered, "not ordered"))
  texts.push(hold_row(cost(never_arrived, payment.price), never_arrived, "never arrived"))
  texts.filter_map(row => row)
}

fn basis(draw: Draw) -> Text {
  links = if draw.is_stated { "stated" } else { "inferred" }
  if draw.order_price is none { "{links}, price not checked" } else { links }
}

fn hold_row(amount: Amount, units: Int, reason: Str) -> Text? {
  if amount == 0 { none } else { "hold {for_units(amount, units)} {reason}" }
}

fn for_units(amount: Amount, units: Int) -> Text { "{written(amount)} for {units.with_commas()}" }
