import ./samples { matched, papers_of }

// Lists the links, with = for stated and ~ for inferred, and then the stubs.
fn outcome(rows: Str) -> Text {
  papers = papers_of(rows)
  result = matched(papers)
  names = List.filled_by(papers.lines.size, line => {
    document = papers.documents[papers.document_of(line)]
    if document.lines.size > 1 {
      "{document.number}/{papers.lines[line].number}"
    } else {
      document.number
    }
  })

  var parts = result.links.sorted_by(link => (link.left, link.right)).map(link => {
    mark = if link.is_stated { "=" } else { "~" }
    "{names[link.left]} {mark}{link.units}{mark} {names[link.right]}"
  })

  for line, name in names {
    for stub in result.stubs(line) { parts.push("{name}: {stub.label()}") }
  }

  parts.join("; ")
}

test "partial deliveries and a combined invoice" {
  expect outcome("""
    order,A,pen,10
    order,B,ink,2
    delivery,D,pen,4,A
    delivery,E,pen,3,a
    delivery,E,ink,2
    invoice,I,pen,10,A
    invoice,I,ink,2,,E
    """)
    == "A =4= D; A =3= E/1; B ~2~ E/2; D =4= I/1; E/1 =3= I/1; E/2 =2= I/2; "
      + "A: 3 not delivered; I/1: 3 billed, never arrived"
}

test "a reference doesn't join different items" {
  expect outcome("order,A,pen,1\ndelivery,D,Pen,1,A\ninvoice,I,ink,1,A,D")
    == "A: 1 not delivered; D: 1 not ordered; D: 1 not billed; I: 1 billed, never arrived"
}

test "a reference beats an earlier line whose quantity is equal" {
  expect outcome("order,A,pen,5\ndelivery,D,pen,5\ndelivery,E,pen,4,A")
    == "A ~1~ D; A =4= E; D: 4 not ordered; D: 5 not billed; E: 4 not billed"
}

test "a reference to several documents leaves room for a reference to one" {
  expect outcome("""
    order,A,pen,5
    order,B,pen,5
    delivery,D,pen,5,A;B
    delivery,E,pen,5,A
    invoice,I,pen,5,A
    invoice,J,pen,5,B
    """)
    == "A =5= E; B =5= D; D =5= J; E =5= I"
}

test "a reference can name one line" {
  expect outcome("order,A,pen,5\norder,A,pen,5\ndelivery,D,pen,5,A line 2\ninvoice,I,pen,5")
    == "A/2 =5= D; D ~5~ I; A/1: 5 not delivered"
}

test "a second bill for an order isn't excused by goods for another" {
  expect outcome("""
    order,A,pen,5
    order,B,pen,5
    delivery,D,pen,5,A
    delivery,E,pen,5
    invoice,I,pen,5,A
    invoice,J,pen,5,A
    """)
    == "A =5= D; B ~5~ E; D =5= I; E: 5 not billed; J: 5 billed, never arrived"
}

test "an invoice shows which order an unmarked delivery was for" {
  rows = "order,A,pen,5\norder,B,pen,5\ndelivery,D,pen,5\ninvoice,I,pen,5,B"
  expect outcome(rows) == "B ~5~ D; D ~5~ I; A: 5 not delivered"
  expect outcome("{rows},D") == "B =5= D; D =5= I; A: 5 not delivered"
}

test "an invoice that names a delivery note takes the line that came for its order" {
  expect outcome("""
    order,A,pen,7
    order,B,pen,7
    delivery,D,pen,7
    delivery,D,pen,7,B
    invoice,I,pen,7
    invoice,J,pen,7,B,D
    """)
    == "A ~7~ D/1; B =7= D/2; D/1 ~7~ I; D/2 =7= J"
}

test "nothing is guessed in place of a document that wasn't supplied" {
  expect outcome("order,A,pen,5\ndelivery,D,pen,5,A\ninvoice,I,pen,5,A,X")
    == "A =5= D; D: 5 not billed; I: 5 billed, never arrived"
  expect outcome("order,A,pen,5\ndelivery,D,pen,5\ninvoice,I,pen,5,X,D")
    == "D =5= I; A: 5 not delivered; D: 5 not ordered"
}

test "a surplus that was billed did arrive" {
  expect outcome("order,A,pen,5\ndelivery,D,pen,7,A\ninvoice,I,pen,7,A")
    == "A =5= D; D =7= I; D: 2 not ordered"
}

test "a delivery note can name its invoice" {
  expect outcome("delivery,D,pen,5,,,J\ninvoice,I,pen,5\ninvoice,J,pen,5")
    == "D =5= J; D: 5 not ordered; I: 5 billed, never arrived"
}

test "a guess prefers a date in sequence, then an equal quantity, then the oldest" {
  orders = "order,A,pen,9,,,,2027-01-20\norder,B,pen,9,,,,2027-01-10\norder,C,pen,5,,,,2027-03-15"
  expect outcome("{orders}\ndelivery,D,pen,5,,,,2027-02-28").starts_with("B ~5~ D; A:")
  expect outcome("{orders}\ndelivery,D,pen,5,,,,2027-03-01").starts_with("C ~5~ D; A:")
  expect outcome("{orders}\ndelivery,D,pen,5,,,,9999-12-31").starts_with("C ~5~ D; A:")
}

test "an invoice may be dated 14 days before its delivery, and an undated one is the newest" {
  rows = "delivery,D,pen,5,,,,2027-03-15\ninvoice,I,pen,5\ninvoice,J,pen,5,,,,"
  expect outcome("{rows}2027-03-01").starts_with("D ~5~ J;")
  expect outcome("{rows}2027-02-28").starts_with("D ~5~ I;")
  expect outcome("{rows}9999-12-31").starts_with("D ~5~ J;")
}

test "an equal quantity counts up to 200 places apart, or at any distance without a date" {
  rows = "order,A,pen,9,,,,2027-01-01\norder,B,pen,5,,,,2027-01-02\n"
    + "order,C,ink,1,,,,2027-01-03\n"
    + "order,C,pen,1,,,,2027-01-03\n".repeat(199)
  one_more = "order,C,pen,1,,,,2027-01-03\n"
  expect outcome("{rows}delivery,D,pen,5,,,,2027-01-04").starts_with("B ~5~ D;")
  expect outcome("{rows}{one_more}delivery,D,pen,5,,,,2027-01-04").starts_with("A ~5~ D;")
  expect outcome("{rows}{one_more}delivery,D,pen,5").starts_with("B ~5~ D;")
}

expect outcome("") == ""
expect outcome("order,A,pen,0\ndelivery,D,pen,0,A\ninvoice,I,pen,0") == ""

test "a second bill for one order doesn't cast doubt on a good bill for another" {
  expect outcome("""
    order,A,pen,5
    order,B,pen,5
    order,C,pen,5
    delivery,D,pen,5,A
    delivery,E,pen,5
    invoice,I,pen,5,A
    invoice,J,pen,5,A
    invoice,K,pen,5,C
    """)
    == "A =5= D; C ~5~ E; D =5= I; E ~5~ K; B: 5 not delivered; J: 5 billed, never arrived"
}

test "an invoice that names an order goes ahead of an older one that names nothing" {
  expect outcome(
    "order,A,pen,5\norder,B,pen,5\ndelivery,D,pen,5\ninvoice,I,pen,5\ninvoice,J,pen,5,B"
  ) == "B ~5~ D; D ~5~ J; A: 5 not delivered; I: 5 billed, never arrived"
}

test "an invoice that states a delivery's order keeps the units that came for it" {
  expect outcome("order,A,pen,1\ndelivery,D,pen,2\ninvoice,I,pen,1,A\ninvoice,J,pen,1,A,D")
    == "A =1= D; D ~1~ I; D =1= J; D: 1 not ordered"
}

test "a guessed order gives way, so that an invoice can have the goods for its own order" {
  expect outcome("""
    order,A,pen,1
    order,B,pen,1,,D
    delivery,D,pen,1
    delivery,E,pen,1
    invoice,I,pen,1,X,D;E
    invoice,J,pen,1,B
    """)
    == "B =1= D; D =1= J; E =1= I; A: 1 not delivered; E: 1 not ordered"
}

test "a guessed order doesn't give way just so that a second bill can be guessed" {
  expect outcome("""
    order,A,pen,5
    order,B,pen,5
    delivery,D,pen,5
    delivery,E,pen,5
    invoice,I,pen,5,A,D;E
    invoice,J,pen,5,A
    """)
    == "A =5= D; B ~5~ E; D =5= I; E: 5 not billed; J: 5 billed, never arrived"
}

test "a guessed invoice doesn't choose between two named orders" {
  expect outcome("""
    order,A,pen,1
    order,B,pen,1,,,J
    delivery,D,pen,1,A;B
    invoice,I,pen,1
    invoice,J,pen,1
    """)
    == "B =1= D; D =1= J; A: 1 not delivered; I: 1 billed, never arrived"
}

test "a guess doesn't take the order that a delivery note and an invoice both name" {
  expect outcome("""
    order,A,pen,1
    order,B,pen,1
    delivery,D,pen,1
    delivery,E,pen,1,A;B
    invoice,I,pen,2,A
    """)
    == "A =1= E; B ~1~ D; E =1= I; D: 1 not billed; I: 1 billed, never arrived"
}

test "a guess hangs before it pushes an invoice off the order that it names" {
  expect outcome("""
    order,A,pen,1,,D,X
    order,B,pen,1
    delivery,D,pen,2
    invoice,I,pen,1,B,D
    invoice,J,pen,1
    """)
    == "A =1= D; B =1= D; D =1= I; D: 1 not billed; J: 1 billed, never arrived"
}

test "nor does it push one off an order that it wouldn't keep itself" {
  expect outcome("""
    order,A,pen,1,,D,X
    order,B,pen,1,,,,2027-06-01
    order,C,pen,1
    delivery,D,pen,2,,,,2027-01-01
    invoice,I,pen,1,B,D
    invoice,J,pen,1
    """)
    .starts_with("A =1= D; B =1= D; D =1= I; ")
}

// The last pass guesses A for J's unit, though references tie I to A and D, and it has goods for X.
test "a guess is withdrawn if it ends up with the units that an invoice names" {
  expect outcome("""
    order,A,pen,3,,,I
    delivery,D,pen,4
    delivery,E,pen,4,X
    invoice,K,pen,4,Y,E;D
    invoice,I,pen,3,,E;D
    invoice,J,pen,1,A
    """)
    == "A ~1~ D; A =1= D; D =2= K; D =1= I; E =2= K; E =2= I; A: 1 not delivered; "
      + "D: 2 not ordered; D: 1 not billed; E: 4 not ordered; J: 1 billed, never arrived"
}

// Moving K to E's first line would let I be tied to its second, but leave J short.
test "an invoice stays on the line that came for its order, though moving it would tie another" {
  expect outcome("""
    order,A,pen,5
    order,A,pen,1
    order,B,pen,6
    delivery,D,pen,5
    delivery,E,pen,6
    delivery,E,pen,1,A
    invoice,I,pen,5,A
    invoice,J,pen,6,B
    invoice,K,pen,1,A,E
    """)
    == "A/1 ~5~ D; A/2 =1= E/2; B ~6~ E/1; D ~5~ I; E/1 ~6~ J; E/2 =1= K"
}

// Moving I to D's second line would make that order solid too, but leave K short.
test "an invoice that has its own order isn't moved to state a guessed one" {
  expect outcome("""
    order,A,pen,5
    order,A,pen,7
    order,A,pen,5
    order,B,pen,8
    delivery,D,pen,5,A
    delivery,D,pen,5
    delivery,D,pen,8
    delivery,E,pen,7
    invoice,I,pen,5,A,D
    invoice,J,pen,7,A
    invoice,J,pen,5,,D
    invoice,K,pen,8,B
    """)
    == "A/1 =5= D/1; A/2 ~7~ E; A/3 ~5~ D/2; B ~8~ D/3; D/1 =5= I; D/2 =5= J/2; D/3 ~8~ K; E ~7~ J/1"
}
