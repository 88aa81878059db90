// Orders a cluster's documents, and the lines within each, so that few links cross. Finding the
// fewest is NP-hard, so this sorts each column by where its links lead, and then swaps neighbors.
import graph
import random
import ./clusters { Cluster }
import ./ledger { Link, Side }
import ./paperwork { Kind, Paperwork }

// More than these seldom removes a crossing.
const sorting_rounds = 3
const swapping_rounds = 40

// A small cluster is quick to try again from shuffled starts, and one crossing there stands out.
fn shuffle_count(line_count: Int) -> Int { min(40, 4000 / line_count) }

// A document, with its lines from top to bottom.
pub data Card { document: Size, lines: List<Size> }

// `columns` has the cards of each Kind from top to bottom, and `ranks` each line's place in its
// column.
pub type Arrangement { pub readonly columns: List<List<Card>>, ranks: Map<Size, Int> }

// Each document goes where its first line is in `lines`.
fn Arrangement.new(papers: Paperwork, lines: [Size]) -> Arrangement {
  var by_document = Map<Size, List<Size>>()
  for line in lines {
    by_document.get_or_insert(papers.document_of(line), []).push(line)
  }

  var arrangement = Arrangement { columns: [[], [], []], ranks: Map() }
  for document, own_lines in by_document {
    column = Int(papers.documents[document].kind)
    arrangement.columns[column].push(Card { document, lines: own_lines })
  }

  for kind in Kind.all { arrangement.renumber(kind) }
  arrangement
}

fn Arrangement.renumber(edit self, kind: Kind) {
  for rank, line in @columns[Int(kind)].flat_map(card => card.lines) { @ranks[line] = rank }
}

pub fn Arrangement.rank(self, line: Size) -> Int {
  @ranks.get(line) else panic("no link leaves its cluster")
}

// The lines that are linked to each side of a line.
type Neighbors = Map<(Size, Side), List<Size>>

pub fn arrange(papers: Paperwork, cluster: Cluster) -> Arrangement {
  var neighbors: Neighbors = Map()
  for link in cluster.links {
    neighbors.get_or_insert((link.left, :right), []).push(link.right)
    neighbors.get_or_insert((link.right, :left), []).push(link.left)
  }

  as_supplied = cluster.lines(papers)
  var best = Arrangement(papers, as_supplied)
  var fewest = best.crossings(papers, cluster.links)
  for start in starts(papers, as_supplied, neighbors) {
    if fewest == 0 { break }
    var current = Arrangement(papers, start)
    for _ in 0..sorting_rounds {
      current.sort_columns(neighbors)
      var polished = copy current
      polished.swap_neighbors(neighbors)
      count = polished.crossings(papers, cluster.links)
      if count < fewest {
        best = polished
        fewest = count
      }
    }
  }

  best.turn_upright()
  best
}

// Upside down has the same crossings, so this picks the way that's nearer to the order supplied.
fn Arrangement.turn_upright(edit self) {
  documents = @columns.map(cards => cards.map(card => Int(card.document)))
  if documents.sum(column => inversions(column) - inversions(column.reversed())) <= 0 { return }
  for kind in Kind.all {
    edit cards = @columns[Int(kind)]
    cards.reverse()
    for edit card in cards { card.lines.reverse() }
    @renumber(kind)
  }
}

// Returns the orders of lines to begin from. The seed is fixed so that the picture repeats.
fn starts(papers: Paperwork, lines: [Size], neighbors: Neighbors) -> List<List<Size>> {
  var orders: List<List<Size>> = [copy lines, from_one_end(papers, lines, neighbors)]
  var rng = random.new(1)
  for _ in 0..shuffle_count(lines.size) {
    var shuffled = copy lines
    rng.shuffle(edit shuffled)
    orders.push(shuffled)
  }

  orders
}

type Node = line(Size) | document(Size)

// Lists the lines outward from a far end of the cluster. Sorting alone can leave a long chain of
// overlapping documents folded on itself.
fn from_one_end(papers: Paperwork, lines: [Size], neighbors: Neighbors) -> List<Size> {
  var listed = Set<Size>()
  for line in lines {
    if listed.has(line) { continue }
    far_end = nearest_first(papers, line, neighbors).last() else panic("a line leads to itself")
    listed.extend(nearest_first(papers, far_end, neighbors))
  }

  listed.keys()
}

fn nearest_first(papers: Paperwork, start: Size, neighbors: Neighbors) -> List<Size> {
  nodes = graph.reachable([Node.line(start)], node => match node {
    :document(document) => papers.documents[document].lines.map(line => Node.line(line))
    :line(line) => {
      linked = Side.all.flat_map(side => neighbors.get((line, side)) else [])
      linked.map(other => Node.line(other)) + [Node.document(papers.document_of(line))]
    }
  })

  nodes.filter_map(node => if node is :line(line) { line } else { none })
}

fn Arrangement.sort_columns(edit self, neighbors: Neighbors) {
  @sort_column(:delivery, :left, neighbors)
  @sort_column(:invoice, :left, neighbors)
  @sort_column(:delivery, :right, neighbors)
  @sort_column(:order, :right, neighbors)
}

fn Arrangement.sort_column(edit self, kind: Kind, side: Side, neighbors: Neighbors) {
  var cards = sorted_by_mean(@columns[Int(kind)], card => @far_ranks(card.lines, side, neighbors))
  for edit card in cards {
    card.lines = sorted_by_mean(card.lines, line => @far_ranks([line], side, neighbors))
  }

  @columns[Int(kind)] = cards
  @renumber(kind)
}

// Returns the rank at the far end of each link on one side of these lines.
fn Arrangement.far_ranks(self, lines: [Size], side: Side, neighbors: Neighbors) -> List<Int> {
  lines.flat_map(line => neighbors.get((line, side)) else []).map(other => @rank(other))
}

// An item that has no ranks stays behind the one above it.
fn sorted_by_mean<T: Copy + Owned>(items: [T], ranks_of: fn(T) -> List<Int>) -> List<T> {
  var keyed = List<(F64, T)>(), mean = 0.0
  for item in items {
    ranks = ranks_of(item)
    if not ranks.is_empty() { mean = F64(ranks.sum()) / F64(ranks.size) }
    keyed.push((mean, item))
  }

  keyed.sorted_by(pair => pair.0).map(pair => pair.1)
}

// Swaps adjacent cards, and adjacent lines, wherever that removes crossings.
fn Arrangement.swap_neighbors(edit self, neighbors: Neighbors) {
  for _ in 0..swapping_rounds {
    var is_changed = false
    for kind in Kind.all {
      var cards = copy @columns[Int(kind)]
      if swap_pass(edit cards, card => @far_ends(card.lines, neighbors)) { is_changed = true }
      for edit card in cards {
        if swap_pass(edit card.lines, line => @far_ends([line], neighbors)) { is_changed = true }
      }

      @columns[Int(kind)] = cards
      @renumber(kind)
    }

    if not is_changed { return }
  }
}

// The sorted ranks that some lines are linked to, on each side.
type FarEnds { left: List<Int>, right: List<Int> }

fn Arrangement.far_ends(self, lines: [Size], neighbors: Neighbors) -> FarEnds {
  FarEnds {
    left: @far_ranks(lines, :left, neighbors).sorted(),
    right: @far_ranks(lines, :right, neighbors).sorted(),
  }
}

fn FarEnds.crossings_above(self, lower: FarEnds) -> Int {
  @left.sum(rank => lower.left.partition_point(other => other < rank))
    + @right.sum(rank => lower.right.partition_point(other => other < rank))
}

// Returns whether it swapped anything.
fn swap_pass<T>(edit items: List<T>, ends_of: fn(T) -> FarEnds) -> Bool {
  if items.size < 2 { return false }
  var ends = items.map(ends_of), is_changed = false
  for at in 1..items.size {
    if ends[at].crossings_above(ends[at - 1]) < ends[at - 1].crossings_above(ends[at]) {
      items.swap(at - 1, at)
      ends.swap(at - 1, at)
      is_changed = true
    }
  }

  is_changed
}

fn Arrangement.crossings(self, papers: Paperwork, links: [Link]) -> Int {
  [Kind.order, Kind.delivery].sum(kind => {
    ends = links
      .filter(link => papers.lines[link.left].kind() == kind)
      .map(link => (@rank(link.left), @rank(link.right)))
    inversions(ends.sorted().map(pair => pair.1))
  })
}

// Counts the pairs that are out of order.
fn inversions(values: [Int]) -> Int {
  if values.size < 2 { return 0 }
  (upper, lower) = (values[..values.size / 2], values[values.size / 2..])
  sorted = lower.sorted()
  across = upper.sum(value => sorted.partition_point(other => other < value))
  inversions(upper) + across + inversions(lower)
}
