import random
import ./report
import ./samples { marked, papers_of, priced_rows, some_invoices }

fn drawn(rows: Str) -> Text { svg(Findings(papers_of(rows))) }

test "links are counted at both ends, guesses are dashed, and stubs are labeled" {
  image = drawn("order,A,pen,1500\ndelivery,D,pen,1200,A\ninvoice,I,pen,1207")
  expect image.contains(`"link stated"><title>pen: 1,200 from A line 1 to D line 1 (stated)<`)
  expect image.contains(`"link inferred"><title>pen: 1,200 from D line 1 to I line 1 (inferred)<`)
  expect image.contains(".inferred .wire \{ stroke-dasharray")
  expect image.count(">1,200</text>") == 4

  // Each is on its line, and in the totals.
  expect image.count(">300 not delivered<") == 2 and image.count(">7 billed, never arrived<") == 2
}

test "text from the papers can't become markup" {
  image = drawn("order,<script>,a&b\u{ffff},1,,<script>")
  expect not image.contains("<script") and not image.contains("\u{ffff}")
  expect image.contains(">a&amp;b")
}

test "a long item is shown in full" {
  item = "item".repeat(30)
  expect drawn("order,A,{item},1").contains(">{item}</text>")
  expect Frame(Findings(papers_of("order,A,{item},1"))).card_width > 120 * 8
}

expect drawn("").contains("0 lines on 0 documents, in 0 clusters. No units are unmatched.")

test "an invoice whose lines all have prices shows its payment, in red if anything is held" {
  image = drawn("""
    order,A,pen,30,,,,,4
    delivery,D,pen,30,A
    invoice,I,pen,10,A,,,,4.5
    invoice,J,pen,10,A,,,,3
    invoice,J,mug,1,,,,,0
    invoice,K,pen,5,A,,,,4
    invoice,K,pen,5,A
    """)
  expect image.count(">pay ") == 2 and image.contains(".card .held \{ fill: #c0261b }")
  for (label, is_red) in [(">pay 40.00, hold 5.00<", true), (">pay 30.00, hold 0.00<", false)] {
    expect image.lines().first_where(line => line.contains(label))?.contains(" held") == is_red
  }
}

test "a card is wide enough for the largest payment" {
  found = Findings(papers_of("invoice,I,pen,999999999999,,,,,999999999.99"))
  label = "pay 0.00, hold 999,999,999,989,000,000,000.01"
  expect svg(found).contains(">{label}<") and Frame(found).card_width > label.size * 8
}

test "a paid invoice ends with one word, in room of its own, whether or not it has prices" {
  price = each("", "0", "999999999.99")
  image = drawn("invoice,I,pen,999999999999,,,,,{price},yes")
  footer = image.lines().first_where(line => line.contains(">paid</text>")) else panic("no footer")
  expect not footer.contains(" held")
  expect image.replace(">paid<", ">pay 0.00, hold 0.00<")
    == drawn("invoice,I,pen,999999999999,,,,,0")
}

test "marking invoices paid changes no link, stub or report, and a no changes no picture" (
  seed: u64,
) {
  var rng = random.new(seed)
  for _ in 0..5 {
    (rows, paid) = (priced_rows(edit rng), some_invoices(edit rng))
    (plain, found) = (Findings(papers_of(rows)), Findings(papers_of(marked(rows, paid))))
    expect found.ledger.links == plain.ledger.links
    for at in 0..plain.ledger.papers.lines.size {
      expect found.ledger.stubs(at) == plain.ledger.stubs(at)
    }

    expect report.text(found) == report.text(plain)
    image = svg(found)
    expect image.count(">paid<") == paid.size and image.count(">pay ") == 3 - paid.size
    expect drawn(marked(rows, [])) == svg(plain)
  }
}

test "the picture holds what a paid invoice covered, even if that one has no prices" {
  image = drawn("""
    order,A,pen,10,,,,,4
    delivery,D,pen,10,A
    invoice,P,pen,10,A,,,,,yes
    invoice,I,pen,10,A,D,,,4
    """)
  expect image.contains(">paid<") and image.contains(">pay 0.00, hold 40.00<")
}
