import ./matching
import ./samples { papers_of }

fn remarks_on(rows: Str) -> Text {
  papers = papers_of("order,A,pen,1\norder,B,ink,1\n{rows}")
  by_document(papers, matching.find_lots(papers)).flat_map(texts => texts.keys()).join(" ")
}

test remarks_on {
  "invoice,I,pen,1,A;B"                    => ""
  "invoice,I,pen,1,A line 1"               => ""
  "invoice,I,pen,1,,X\ninvoice,I,ink,1,,X" => "I refers to delivery note X, which wasn't supplied."
  "invoice,I,pen,1,A line 2"               => "I line 1 refers to order A line 2, which doesn't exist."
  "invoice,I,pen,1,B line 1"               => "I line 1 refers to order B line 1, which is for ink."
  "invoice,I,cap,1,A;B"                    => "I line 1 is for cap, which isn't on order A or B."
  "invoice,I,Pen,1"                        => "I line 1 is for Pen, which counts as a different item from pen."
}

test "an invoice and its delivery note can disagree on the order" {
  rows = "order,C,pen,1\ninvoice,I,pen,1,C,D\ndelivery,D,pen,1,A"
  expected = "I line 1 bills D line 1, but the papers disagree on its order."
  expect remarks_on(rows) == expected

  // Here an earlier delivery has used up the order.
  expect remarks_on("delivery,E,pen,1,A\n{rows}") == expected
}

// D could have come for C, and then I would be covered. But it's guessed to be for A.
test "a shortfall that comes from a guess isn't given as certain" {
  rows = "order,A,pen,4\norder,B,pen,2\norder,C,pen,2\ndelivery,D,pen,3\ndelivery,E,pen,3,A;B"
  expect remarks_on("{rows}\ninvoice,I,pen,3,B;C\ninvoice,J,pen,3")
    == "I line 1 may be short only because of how the links were chosen, since E line 1 has "
      + "units that aren't billed."
}
