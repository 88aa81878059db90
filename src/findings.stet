// All that's worked out from the papers, ready to be drawn or printed.
import ./clusters { Cluster, has_remark, has_stub }
import ./ledger { Ledger, linked_on_right }
import ./linking
import ./matching
import ./paperwork { Paperwork }
import ./payments { Payment, Totals }
import ./remarks
import ./tracing { Dashes }

pub data Findings {
  ledger: Ledger,
  clusters: List<Cluster>,
  remarks_by_document: List<Set<Text>>,
  payments: List<Payment?>,
}

pub fn Findings.new(papers: Paperwork) -> Findings {
  // The ledger has the papers that were read, and exactly the units that the matcher placed.
  claim identical(result.ledger.papers, papers)
  claim linking.carry(result.ledger.links, matching.find_lots(papers), papers.lines)

  // No link goes against a reference, and no guess or stub takes the place of a named link.
  claim linking.respect_references(result.ledger.links, papers.lines)
  claim linking.follow_references(result.ledger.links, papers.lines)

  claim clusters.cover(result.clusters, result.ledger)

  // A cluster is said to agree exactly when the buyer has nothing to read in it.
  claim every cluster in result.clusters {
    (cluster.verdict == :agrees)
      == (not has_stub(cluster, result.ledger)
        and not has_remark(cluster, result.remarks_by_document))
  }

  // One that has only remarks sends her to them.
  claim every cluster in result.clusters {
    (cluster.verdict == :remarked)
      == (not has_stub(cluster, result.ledger) and has_remark(cluster, result.remarks_by_document))
  }

  // What's paid for is just the units that can be followed along the links from an order.
  claim if tracing.trace(
    papers,
    matching.find_lots(papers),
    Dashes(result.ledger.links),
  ) returns traced {
    tracing.follow_links(traced, result.ledger.links, papers.lines)
      and payments.follow_lots(result.payments, traced, papers.lines)
  }

  // All invoices together never draw on more of an order line than was ordered and delivered.
  claim every at, line in papers.lines {
    if line.document.kind == :order {
      payments.total_drawn(result.payments, at)
        <= linked_on_right(result.ledger.links, at)
        <= line.quantity
    }
  }

  // Units are held as paid for already only for a paid line of the same item.
  claim every at, line in papers.lines {
    payments.repeats_are_founded(result.payments[at], line.item, papers)
  }

  // So if an item has no paid line, every billed unit that was ordered and delivered is due.
  claim every at, line in papers.lines {
    payments.every_drawn_unit_is_due(result.payments[at])
      or any paid: Size { papers.has_paid(paid, line.item) }
  }

  // Every unit of a red stub is held.
  claim every at, entry in result.payments {
    if entry is some(payment) {
      payment.never_arrived == result.ledger.lacking(at, :never_arrived)
    }
  }

  lots = matching.find_lots(papers)
  ledger = linking.to_ledger(papers, lots)
  proof tracing.lots_follow_their_links(lots, ledger.links, papers.lines)
  payments_by_line = payments.by_line(ledger, lots)
  prove every at, line in papers.lines {
    payments.every_drawn_unit_is_due(payments_by_line[at])
      or any paid: Size { papers.has_paid(paid, line.item) }
  } by {
    payments.only_paid_items_are_held(payments_by_line[at], line.item, papers)
  }

  remarks_by_document = remarks.by_document(papers, lots, payments_by_line)
  Findings {
    ledger,
    clusters: clusters.split(ledger, remarks_by_document),
    remarks_by_document,
    payments: payments_by_line,
  }
}

pub fn Findings.remarks(self, cluster: Cluster) -> List<Text> {
  claim result.is_empty() == not has_remark(cluster, @remarks_by_document)

  cluster.documents.flat_map(document => @remarks_by_document[document].keys())
}

// It's none unless the document is an invoice that isn't paid, and whose lines all have prices.
pub fn Findings.totals(self, position: Size) -> Totals? {
  document = @ledger.papers.documents[position]
  if document.is_paid() { none } else { payments.totals(@payments, document.lines) }
}

// This is the report's first line, whose wording `-o` depends on. See outputs.stet.
pub fn Findings.summary(self) -> Text {
  papers = @ledger.papers
  "{papers.lines.size.with_noun("line", "lines")} on "
    + "{papers.documents.size.with_noun("document", "documents")}, in "
    + @clusters.size.with_noun("cluster", "clusters")
}
