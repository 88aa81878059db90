// The findings as plain text, to paste into a letter to the supplier.
import ./clusters { Cluster }
import ./findings { Findings }
import ./ledger { Gap }

pub fn text(findings: Findings) -> Text {
  // `-o` knows a report by its first line, so see outputs.stet before you change it.
  var report = "{findings.summary()}\n"
  for gap in reverse Gap.all {
    report.add("  {findings.ledger.total(gap).with_commas()} {gap.label}\n")
  }

  for at, cluster in findings.clusters {
    report.add("\nCluster {at + 1}: {cluster.verdict.label}\n")
    for entry in entries(findings, cluster) { report.add("  {entry}\n") }
  }

  report
}

fn entries(findings: Findings, cluster: Cluster) -> List<Text> {
  papers = findings.ledger.papers
  links =
    cluster.links.sorted_by(link => (link.left, link.right)).map(link => link.describe(papers))
  var stubs = List<Text>()
  for line in cluster.lines(papers) {
    for stub in findings.ledger.stubs(line) {
      stubs.push("! {papers.lines[line].item}: {stub.label()} ({papers.line_name(line)})")
    }
  }

  stubs + links + findings.remarks(cluster)
}
