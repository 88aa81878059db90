// Works out how far down each card, row, link and stub goes, in pixels from its cluster's top.
import ./clusters { Cluster }
import ./findings { Findings }
import ./ledger { Ledger, Link, Side, Stub }
import ./ordering { Arrangement }
import ./paperwork { Kind, Line }

pub const heading_height = 28
pub const footer_height = 28
pub const text_pitch = 15

// Every link and stub has a port of its own on a row's edge, so that no label covers another.
pub const port_pitch = 18

const row_padding = 6
const card_gap = 16
const aligning_rounds = 6

pub data Row { line: Size, top: Int, height: Int }
pub data PlacedCard { document: Size, top: Int, height: Int, rows: List<Row>, footer: Footer? }
pub data PlacedLink { link: Link, left_y: Int, right_y: Int }
pub data PlacedStub { line: Size, side: Side, stub: Stub, y: Int }

pub data Layout {
  cards: List<PlacedCard>,
  links: List<PlacedLink>,
  stubs: List<PlacedStub>,
  height: Int,
}

// The small print under a line's item.
pub fn details(line: Line) -> List<Text> {
  var texts = List<Text>()
  if not line.description.is_empty() { texts.push(line.description) }
  if not line.references.is_empty() {
    texts.push("ref. {line.references.map(each => each.as_written).join(", ")}")
  }

  texts
}

pub data Footer { label: Text, holds_money: Bool }

// An invoice ends by saying that it's paid, or with what to pay if its lines all have prices.
pub fn footer_of(findings: Findings, document: Size) -> Footer? {
  if findings.ledger.papers.documents[document].is_paid() {
    return Footer { label: "paid", holds_money: false }
  }

  totals = try findings.totals(document)
  Footer { label: totals.label(), holds_money: totals.hold > 0 }
}

pub fn lay_out(findings: Findings, cluster: Cluster) -> Layout {
  ledger = findings.ledger
  arrangement = ordering.arrange(ledger.papers, cluster)
  var layout = stacked(findings, cluster, arrangement)
  for _ in 0..aligning_rounds {
    for kind in [Kind.delivery, Kind.order, Kind.invoice] { layout.align(ledger, kind) }
  }

  top = layout.cards.map(card => card.top).min() else panic("a cluster has a document")
  layout.move_cards(ledger, Map.of(layout.cards, card => (card.document, -top)))
  layout.height =
    layout.cards.map(card => card.top + card.height).max() else panic("a cluster has a document")
  layout
}

// Stacks each column's cards tightly from the top.
fn stacked(findings: Findings, cluster: Cluster, arrangement: Arrangement) -> Layout {
  // Links that share a row leave it in the order of their far ends, so that they don't cross.
  links =
    cluster.links.sorted_by(link => (arrangement.rank(link.left), arrangement.rank(link.right)))
  var links_at = Map<(Size, Side), List<Size>>()
  for at, link in links {
    links_at.get_or_insert((link.left, :right), []).push(at)
    links_at.get_or_insert((link.right, :left), []).push(at)
  }

  var layout = Layout {
    cards: [],
    links: links.map(link => PlacedLink { link, left_y: 0, right_y: 0 }),
    stubs: [],
    height: 0,
  }

  for cards in arrangement.columns {
    var y = 0
    for card in cards {
      top = y
      y += heading_height
      var rows = List<Row>()
      for line in card.lines {
        row = layout.place_row(findings.ledger, line, y, links_at)
        rows.push(row)
        y += row.height
      }

      footer = footer_of(findings, card.document)
      if footer is not none { y += footer_height }

      layout.cards.push(PlacedCard { document: card.document, top, height: y - top, rows, footer })
      y += card_gap
    }
  }

  layout
}

// Makes a row that's tall enough for its text and its ports, and gives those their places.
fn Layout.place_row(
  edit self,
  ledger: Ledger,
  line: Size,
  top: Int,
  links_at: Map<(Size, Side), List<Size>>,
) -> Row {
  port_counts = Side.all.map(side => {
    (links_at.get((line, side)) else []).size + if ledger.stub(line, side) is none { 0 } else { 1 }
  })

  text_height = (1 + details(ledger.papers.lines[line]).size) * text_pitch
  height = max(text_height, max(port_counts[0], port_counts[1]) * port_pitch) + 2 * row_padding

  for side in Side.all {
    var y = top + (height - (port_counts[Int(side)] - 1) * port_pitch) / 2
    for at in (links_at.get((line, side)) else []) {
      if side == :left { @links[at].right_y = y } else { @links[at].left_y = y }
      y += port_pitch
    }

    if ledger.stub(line, side) is some(stub) { @stubs.push(PlacedStub { line, side, stub, y }) }
  }

  Row { line, top, height }
}

// Moves one column's cards to make their links as level as it can, and keeps their order.
fn Layout.align(edit self, ledger: Ledger, kind: Kind) {
  papers = ledger.papers
  var pulls = Map<Size, List<Int>>()
  for placed in @links {
    drop = placed.right_y - placed.left_y
    pulls.get_or_insert(papers.document_of(placed.link.left), []).push(drop)
    pulls.get_or_insert(papers.document_of(placed.link.right), []).push(-drop)
  }

  // A card's offset is how far it is below its place in a tight stack. Cards stay apart as long as
  // the offsets never fall.
  column = @cards.filter(card => papers.documents[card.document].kind == kind)
  var offsets = List<Int>(), wishes = List<List<Int>>(), tight_top = 0
  for card in column {
    offset = card.top - tight_top
    offsets.push(offset)
    wishes.push((pulls.get(card.document) else []).map(pull => offset + pull))
    tight_top += card.height + card_gap
  }

  var moves = Map<Size, Int>()
  for at, offset in nearest_rising(wishes) { moves[column[at].document] = offset - offsets[at] }
  @move_cards(ledger, moves)
}

// Adjacent cards that move as one.
type Block { size: Size, wish_total: Int, wish_count: Size }

fn Block.offset(self) -> Int {
  if @wish_count == 0 { 0 } else { @wish_total / @wish_count }
}

// Returns a number for each list of wishes, near their mean and never below the one before, by
// pooling adjacent violators. An empty list goes along with its neighbor.
fn nearest_rising(wishes: [List<Int>]) -> List<Int> {
  var blocks = List<Block>()
  for each in wishes {
    var block = Block { size: 1, wish_total: each.sum(), wish_count: each.size }
    while blocks.last() is some(above)
        and (above.wish_count == 0 or block.wish_count == 0 or above.offset() > block.offset()) {
      block = Block {
        size: above.size + block.size,
        wish_total: above.wish_total + block.wish_total,
        wish_count: above.wish_count + block.wish_count,
      }

      _ = blocks.pop()
    }

    blocks.push(block)
  }

  blocks.flat_map(block => List.filled(block.size, block.offset()))
}

// `moves` says how far down to move some documents' cards, with all that's attached to them.
fn Layout.move_cards(edit self, ledger: Ledger, moves: Map<Size, Int>) {
  papers = ledger.papers
  for edit card in @cards {
    distance = moves.get(card.document) else continue
    card.top += distance
    for edit row in card.rows { row.top += distance }
  }

  for edit placed in @links {
    placed.left_y += moves.get(papers.document_of(placed.link.left)) else 0
    placed.right_y += moves.get(papers.document_of(placed.link.right)) else 0
  }

  for edit placed in @stubs {
    placed.y += moves.get(papers.document_of(placed.line)) else 0
  }
}
