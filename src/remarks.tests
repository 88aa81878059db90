import random
import ./findings { Findings }
import ./matching
import ./samples { crowded_papers, papers_of }

fn remarks_on(rows: Str) -> Text {
  papers = papers_of("order,A,pen,1\norder,B,ink,1\n{rows}")
  Findings(papers).remarks_by_document.flat_map(texts => texts.keys()).join(" ")
}

test remarks_on {
  "invoice,I,pen,1,A;B"                    => ""
  "invoice,I,pen,1,A line 1"               => ""
  "invoice,I,pen,1,,X\ninvoice,I,ink,1,,X" => "I refers to delivery note X, which wasn't supplied."
  "invoice,I,pen,1,A line 2"               => "I line 1 refers to order A line 2, which doesn't exist."
  "invoice,I,pen,1,B line 1"               => "I line 1 refers to order B line 1, which is for ink."
  "invoice,I,cap,1,A;B"                    => "I line 1 is for cap, which isn't on order A or B."
  "invoice,I,Pen,1"                        => "I line 1 is for Pen, which counts as a different item from pen."
}

test "an invoice and its delivery note can disagree on the order" {
  rows = "order,C,pen,1\ninvoice,I,pen,1,C,D\ndelivery,D,pen,1,A"
  expected = "I line 1 bills units of D line 1 that are counted toward another order."
  expect remarks_on(rows) == expected

  // Here an earlier delivery has used up the order.
  expect remarks_on("delivery,E,pen,1,A\n{rows}") == expected
}

// D could have come for C, and then I would be covered. But it's guessed to be for A.
test "a shortfall that comes from a guess isn't given as certain" {
  rows = "order,A,pen,4\norder,B,pen,2\norder,C,pen,2\ndelivery,D,pen,3\ndelivery,E,pen,3,A;B"
  expect remarks_on("{rows}\ninvoice,I,pen,3,B;C\ninvoice,J,pen,3")
    == "I line 1 may be short only because of how the links were chosen, since E line 1 has "
      + "units that aren't billed."
}

// Each batch is really ordered, delivered and billed. A document has one line for all its batches,
// which names either all or none of the documents of each other kind that they're on.
fn tangled_rows(edit rng: random.Rng) -> Text {
  batches = List.filled_by(10, _ => (Kind.all.map(_ => rng.below(6)), 1 + rng.below(5)))
  var rows = ""
  for kind in Kind.all {
    for number in 0..6 {
      own = batches.filter(batch => batch.0[Int(kind)] == number)
      rows.add("{kind.name},{kind.name}{number},pen,{own.sum(batch => batch.1)}")
      for other in Kind.all {
        rows.add(",")
        one_in = if Int(other) < Int(kind) { 2 } else { 5 }
        if other == kind or rng.below(one_in) != 0 { continue }
        for batch in own { rows.add("{other.name}{batch.0[Int(other)]};") }
      }

      rows.add("\n")
    }
  }

  rows
}

test "an honest supplier is never accused without a word of doubt" (seed: u64) {
  var rng = random.new(seed)
  for _ in 0..10 {
    papers = papers_of(tangled_rows(edit rng))
    found = Findings(papers)
    for at, line in papers.lines {
      remarks = found.remarks_by_document[papers.document_of(at)]
      is_short = line.kind() == :invoice and found.ledger.stub(at, :left) is not none
      expect remarks.any(text => text.contains("may be short")) == is_short

      // Nor is fault found with a reference, since each of these is true.
      expect not remarks.any(text => text.contains(" refers to "))
    }
  }
}

test "a shortfall that no choice of links would cover gets no word of doubt" {
  short = "delivery,D,pen,1,A\ninvoice,I,pen,2,A"
  expect remarks_on(short) == ""
  expect remarks_on("{short}\ndelivery,E,ink,1") == ""
  expect remarks_on("{short}\norder,C,pen,1\ndelivery,E,pen,1,C") == ""
  expect remarks_on("{short},D\ndelivery,E,pen,1") == ""
}

test "an invoice that an order names isn't covered by another order's goods in silence" {
  expect remarks_on("order,C,pen,1,,,I\ndelivery,D,pen,1,A\ninvoice,I,pen,1")
    == "C line 1 names I line 1 and isn't billed in full, but that line is linked to goods for "
      + "another order."

  // A combined invoice is for both orders.
  expect remarks_on("order,C,pen,1,,,I\ndelivery,D,pen,2,A;C\ninvoice,I,pen,2") == ""
}

test "a link that sets a line's own reference aside is pointed out" {
  expect remarks_on("order,C,pen,1,,D\ndelivery,D,pen,1,B;A\ndelivery,E,pen,1,A")
    == "D line 1 is linked to C line 1, which names it, though it refers to another order."
}

// Whether a line names documents of the other's kind, and whether it names the other's.
fn citing(line: Line, other: Line) -> (Bool, Bool) {
  cited = line.references.map(each => each.document)
  (cited.any(key => key.kind == other.kind()), cited.has(other.document))
}

test "a line whose units go where its references don't lead gets a remark" (seed: u64) {
  var rng = random.new(seed)
  for _ in 0..20 {
    papers = crowded_papers(edit rng)
    lines = papers.lines
    lots = matching.find_lots(papers)
    remarks = Findings(papers).remarks_by_document.flat_map(texts => texts.keys())
    for link in samples.matched(papers).links {
      for (line, other) in [(link.left, link.right), (link.right, link.left)] {
        opening = "{papers.line_name(line)} is linked to {papers.line_name(other)},"
        is_set_aside = citing(lines[line], lines[other]) == (true, false)
        expect remarks.any(text => text.starts_with(opening)) == is_set_aside
      }
    }

    // An order with no units on any link can't be what its invoice is shown to bill.
    for lot in lots {
      (some(taken), some(invoice)) = (lot.chain.order, lot.chain.invoice) else continue
      if citing(lines[taken], lines[invoice]).1 or citing(lines[invoice], lines[taken]).1 {
        continue
      }

      for at, order in lines {
        if order.kind() != :order or lots.any(other => other.chain.has(at)) { continue }
        opening = "{papers.line_name(at)} names {papers.line_name(invoice)} "
        expect remarks.any(text => text.starts_with(opening)) == citing(order, lines[invoice]).1
      }
    }
  }
}

test "each excess is remarked on once, after the invoice's other remarks" {
  orders = "order,C,cap,2,,,,,4\norder,E,cap,1,,,,2027-01-01,0\norder,F,cap,1,,,,,1200"
  rest = "delivery,D,cap,2\ndelivery,G,cap,2\ninvoice,I,cap,4,,,,,1200\ninvoice,I,Pen,1"
  expect remarks_on("{orders}\n{rest}")
    == "I line 2 is for Pen, which counts as a different item from pen. "
      + "I line 1 charges 1,200.00 each, but C line 1 says 4.00. "
      + "I line 1 charges 1,200.00 each, but E line 1 says 0.00."
}
