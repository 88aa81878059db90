import random
import ./reading
import ./samples { clusters_of, matched, messy_papers, papers_of }

fn plain_crossings(arrangement: Arrangement, links: [Link]) -> Int {
  var count = 0
  columns = arrangement.columns.map(cards => cards.flat_map(card => card.lines))
  for gutter in 0..2 {
    ends = links.filter_map(link => {
      (try columns[gutter].find(link.left), try columns[gutter + 1].find(link.right))
    })

    for a in ends { count += ends.count(b => a.0 < b.0 and a.1 > b.1) }
  }

  count
}

test "each document and line is placed once, with no more crossings than before" (seed: u64) {
  var rng = random.new(seed)
  result = matched(messy_papers(edit rng))
  papers = result.papers
  for cluster in clusters_of(result) {
    arranged = arrange(papers, cluster)
    expect arranged.columns.flat_map(cards => cards.map(card => card.document)).sorted()
      == cluster.documents
    for column, cards in arranged.columns {
      for card in cards {
        expect Int(papers.documents[card.document].kind) == column
        expect card.lines.sorted() == papers.documents[card.document].lines
      }
    }

    as_supplied = Arrangement(papers, cluster.lines(papers))
    before = plain_crossings(as_supplied, cluster.links)
    expect as_supplied.crossings(papers, cluster.links) == before
    expect plain_crossings(arranged, cluster.links) <= before
  }
}

// Each delivery has pieces of two orders, and each invoice has pieces of two deliveries.
test "a shuffled chain of documents is untangled completely" (seed: u64) {
  var rng = random.new(seed), rows = List<Text>()
  for item in 0..2 + rng.below(30) {
    rows.push("order,O{item / 3},item{item},1")
    rows.push("delivery,D{(item + 1) / 3},item{item},1")
    rows.push("invoice,I{(item + 2) / 3},item{item},1")
  }

  rng.shuffle(edit rows)
  result = matched(papers_of(rows.join("\n")))
  for cluster in clusters_of(result) {
    expect plain_crossings(arrange(result.papers, cluster), cluster.links) == 0
  }
}

test "papers that have no crossing keep their order" {
  result = matched(papers_of("order,A,pen,1\norder,A,ink,1\norder,B,pen,1\ndelivery,D,pen,1,B;A"))
  arranged = arrange(result.papers, clusters_of(result)[0])
  expect arranged.columns[0].map(card => card.lines) == [[0, 1], [2]]
}

test "a tie between two invoices doesn't leave a crossing" {
  result = matched(papers_of("""
    order,O,c,1
    order,O,a,1
    order,O,b,1
    delivery,D,c,1
    delivery,E,a,1
    delivery,E,b,1
    invoice,I,a,1
    invoice,J,c,1
    invoice,J,b,1
    """))
  cluster = clusters_of(result)[0]
  expect plain_crossings(arrange(result.papers, cluster), cluster.links) == 0
}

const example: [u8] = embed "../examples/lab.csv"

test "the example is drawn with no crossing" {
  var papers = Paperwork()
  _ = reading.read_into(edit papers, example.utf8_lossy())
  for cluster in clusters_of(matched(papers)) {
    expect plain_crossings(arrange(papers, cluster), cluster.links) == 0
  }
}

test "an arrangement that's upside down is turned over" {
  papers = papers_of("order,A,pen,1\norder,A,ink,1\norder,B,pen,1")
  var arrangement = Arrangement(papers, [2, 1, 0])
  for _ in 0..2 {
    arrangement.turn_upright()
    expect arrangement.columns[0].map(card => card.lines) == [[0, 1], [2]]
    expect arrangement.rank(2) == 2
  }
}
