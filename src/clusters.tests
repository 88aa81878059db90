import random
import ./findings { Findings }
import ./samples { messy_papers, papers_of }

test "clusters are joined by links or references, and the most urgent comes first" {
  clusters = Findings(papers_of("""
    order,A,pen,1
    delivery,D,pen,1,A
    invoice,I,pen,1
    order,B,pen,1
    order,C,pen,1
    invoice,J,pen,1,C
    """)).clusters
  expect clusters.map(cluster => cluster.documents) == [[4, 5], [3], [0, 1, 2]]
  expect clusters.map(cluster => cluster.verdict) == [:never_arrived, :unmatched, :agrees]
}

fn are_neighbors(ledger: Ledger, a: Size, b: Size) -> Bool {
  ours = ledger.papers.documents[a].lines
  theirs = ledger.papers.documents[b].lines
  their_key = ledger.papers.lines[theirs[0]].document
  ledger.links.any(link => ours.has(link.left) and theirs.has(link.right))
    or ours.any(
      line => ledger.papers.lines[line].references.any(each => each.document == their_key)
    )
}

test "each cluster is exactly what one of its documents leads to" (seed: u64) {
  var rng = random.new(seed)
  Findings { ledger, clusters, .. } = Findings(messy_papers(edit rng))
  everything = List.filled_by(ledger.papers.documents.size, at => Size(at))
  expect clusters.flat_map(cluster => cluster.documents).sorted() == everything
  expect clusters.map(cluster => (Int(cluster.verdict), cluster.documents[0])).is_sorted()

  for cluster in clusters {
    var reached: List<Size> = [cluster.documents[0]]
    for _ in everything {
      reached = everything.filter(a => {
        reached.any(b => a == b or are_neighbors(ledger, a, b) or are_neighbors(ledger, b, a))
      })
    }

    expect reached == cluster.documents
    lines = reached.flat_map(document => ledger.papers.documents[document].lines)
    expect cluster.links
      == ledger.links.filter(link => lines.has(link.left) or lines.has(link.right))
  }
}
