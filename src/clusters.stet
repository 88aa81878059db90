// Splits the documents into clusters that have nothing to do with each other.
import graph
import ./ledger { Gap, Ledger, Link }
import ./paperwork { Document, Paperwork }

// The most urgent comes first.
pub table Verdict | label: Str {
  never_arrived   | "something is billed but never arrived"
  unmatched       | "some units are unmatched"
  remarked        | "quantities agree, but read the remarks"
  agrees          | "all quantities agree"
}

pub fn line_verdict(ledger: Ledger, line: Size) -> Verdict {
  claim (result == :never_arrived) == (ledger.lacking(line, :never_arrived) != 0)
  claim (result == :agrees) == every gap: Gap { ledger.lacking(line, gap) == 0 }
  claim result != :remarked  // A remark changes its cluster's heading, and no line's mark.

  stubs = ledger.stubs(line)
  if stubs.any(stub => stub.gap == :never_arrived) { return :never_arrived }
  if stubs.is_empty() { :agrees } else { :unmatched }
}

fn more_urgent(a: Verdict, b: Verdict) -> Verdict {
  if Int(a) < Int(b) { a } else { b }
}

spec fn lacks_units(document: Document, ledger: Ledger) -> Bool {
  any line in document.lines {
    any gap: Gap { ledger.lacking(line, gap) != 0 }
  }
}

fn document_verdict(ledger: Ledger, document: Document, remarks: Set<Text>) -> Verdict {
  claim (result is :never_arrived | :unmatched) == lacks_units(document, ledger)
  claim (result == :agrees) == (not lacks_units(document, ledger) and remarks.is_empty())

  var verdict: Verdict = if remarks.is_empty() { :agrees } else { :remarked }
  for line in document.lines { verdict = more_urgent(verdict, line_verdict(ledger, line)) }
  verdict
}

// `documents` holds positions in the Paperwork.
pub data Cluster { documents: List<Size>, links: List<Link>, verdict: Verdict }

pub fn Cluster.lines(self, papers: Paperwork) -> List<Size> {
  @documents.flat_map(document => papers.documents[document].lines)
}

pub spec fn has_stub(cluster: Cluster, ledger: Ledger) -> Bool {
  any at in cluster.documents {
    ledger.papers.documents.get(at) is some(document) and lacks_units(document, ledger)
  }
}

pub spec fn has_remark(cluster: Cluster, remarks_by_document: [Set<Text>]) -> Bool {
  any at in cluster.documents {
    remarks_by_document.get(at) is some(remarks) and remarks.size > 0
  }
}

spec fn fits_verdict(cluster: Cluster, ledger: Ledger, remarks_by_document: [Set<Text>]) -> Bool {
  if has_stub(cluster, ledger) { return cluster.verdict is :never_arrived | :unmatched }
  cluster.verdict == if has_remark(cluster, remarks_by_document) { :remarked } else { :agrees }
}

// How many times the clusters list a document.
pub spec fn times_listed(clusters: [Cluster], document: Size) -> Int {
  clusters.sum(cluster => cluster.documents.count_of(document))
}

// The clusters have each document once, and between them all of the ledger's links.
pub spec fn cover(clusters: [Cluster], ledger: Ledger) -> Bool {
  (every document: Size {
    times_listed(clusters, document) == if document < ledger.papers.documents.size { 1 } else { 0 }
  })
    and every link: Link {
      clusters.sum(cluster => cluster.links.count_of(link)) == ledger.links.count_of(link)
    }
}

// A reference joins two documents even if no units link them, so that a bill for goods that never
// came is shown beside its order.
pub fn split(ledger: Ledger, remarks_by_document: [Set<Text>]) -> List<Cluster> {
  claim cover(result, ledger)
  claim every cluster in result { fits_verdict(cluster, ledger, remarks_by_document) }

  papers = ledger.papers
  var sets = graph.UnionFind()
  for link in ledger.links {
    _ = sets.union(papers.document_of(link.left), papers.document_of(link.right))
  }

  for at, line in papers.lines {
    for reference in line.references {
      other = papers.find_document(reference.document) else continue
      _ = sets.union(papers.document_of(at), other)
    }
  }

  roots = sets.labels(papers.documents.size)
  var by_root = Map<Size, Cluster>()
  for at, document in papers.documents {
    invariant every other: Size {
      times_listed(by_root.values(), other) == if other < at { 1 } else { 0 }
    }

    invariant every _, cluster in by_root { cluster.links.is_empty() }
    invariant every _, cluster in by_root { fits_verdict(cluster, ledger, remarks_by_document) }

    edit cluster =
      by_root.get_or_insert(roots[at], Cluster { documents: [], links: [], verdict: :agrees })
    cluster.documents.push(at)
    verdict = document_verdict(ledger, document, remarks_by_document[at])
    cluster.verdict = more_urgent(cluster.verdict, verdict)
  }

  for at, link in ledger.links {
    invariant every other: Size {
      times_listed(by_root.values(), other) == if other < papers.documents.size { 1 } else { 0 }
    }

    invariant every other: Link {
      by_root.values().sum(cluster => cluster.links.count_of(other))
        == ledger.links[..at].count_of(other)
    }

    invariant every _, cluster in by_root { fits_verdict(cluster, ledger, remarks_by_document) }

    edit cluster =
      by_root.get(roots[papers.document_of(link.left)]) else panic("every document is in a cluster")
    cluster.links.push(link)
  }

  by_root.values().sorted_by(cluster => Int(cluster.verdict))
}
