import random
import ./samples { messy_papers, papers_of, priced_rows }

test nearest_rising {
  [[1], [5, 7]]       => [1, 6]
  [[9], [3], [20]]    => [6, 6, 20]
  [[], [-4], [], [8]] => [-4, -4, -4, 8]
  [[]]                => [0]
}

test "a lone card moves down to level its link" {
  found = Findings(papers_of("order,A,pen,1\norder,A,ink,1\ndelivery,D,ink,1"))
  placed = lay_out(found, found.clusters[0]).links[0]
  expect placed.left_y == placed.right_y
}

// Returns the height and the units of all that's attached to one side of a line.
fn ports(layout: Layout, line: Size, side: Side) -> List<(Int, Int)> {
  links = layout.links.filter_map(placed => match side {
    :left if placed.link.right == line => (placed.right_y, Int(placed.link.units))
    :right if placed.link.left == line => (placed.left_y, Int(placed.link.units))
    else => none
  })

  stubs = layout.stubs.filter(placed => placed.line == line and placed.side == side)
  (links + stubs.map(placed => (placed.y, Int(placed.stub.units)))).sorted()
}

test "nothing overlaps, and what touches a row adds up to its quantity" (seed: u64) {
  var rng = random.new(seed)
  is_priced = each(false, true)
  papers = if is_priced { papers_of(priced_rows(edit rng)) } else { messy_papers(edit rng) }
  found = Findings(papers)
  for cluster in found.clusters {
    layout = lay_out(found, cluster)
    var bottoms = [0; 3]
    for card in layout.cards {
      kind = papers.documents[card.document].kind
      expect card.top >= bottoms[Int(kind)]
      var y = card.top + heading_height
      for row in card.rows {
        expect row.top == y
        y += row.height
        for side in Side.all {
          faces_nothing = (kind, side) is (:order, :left) | (:invoice, :right)
          attached = ports(layout, row.line, side)
          expect attached.sum(port => port.1)
            == if faces_nothing { 0 } else { papers.lines[row.line].quantity }
          expect attached.all(port => row.top < port.0 < y)
          for at in 1..attached.size { expect attached[at].0 - attached[at - 1].0 >= 16 }
        }
      }

      if is_priced and kind == :invoice { y += footer_height }
      expect y == card.top + card.height and y <= layout.height
      bottoms[Int(kind)] = y
    }
  }
}
