// Reads the report back as its reader would, and adds it up against the papers.
import random
import ./paperwork { Paperwork }
import ./samples { crowded_papers, messy_papers, papers_of }

fn between(text: Str, before: Str, after: Str) -> Str {
  (_, some(rest)) = text.cut_text(before) else panic("no {before} in {text}")
  rest.cut_text(after).0
}

// Splits a text such as "4 not billed" into its number and the rest.
fn split_count(text: Str) -> (Int, Str) {
  (digits, some(rest)) = text.trim().cut(' ') else panic("no count in {text}")
  (digits.to_int() else panic("no count in {text}"), rest)
}

// `units` has what's shown on each side of each line, by the line's name and that side's label.
type Tally {
  units: Map<(Text, Text), Int> = Map(),
  hanging: Map<Text, Int> = Map(),
  links: List<(Text, Text, Int, Text)> = [],
}

fn labels_of(line_name: Str) -> List<Text> {
  if line_name.starts_with("order") { return ["not delivered"] }
  if line_name.starts_with("invoice") { return ["billed, never arrived"] }
  ["not ordered", "not billed"]
}

fn Tally.count(edit self, line_name: Str, item: Str, label: Str, units: Int) {
  @units.get_or_insert(("{line_name} for {item}", "{label}"), 0) += units
}

fn Tally.read_entry(edit self, entry: Str) {
  (item, some(rest)) = entry.trim().trim_prefix("! ").cut_text(": ") else return  // It's a remark.
  (units, words) = split_count(rest)
  if entry.starts_with("  ! ") {
    label = words.cut_text(" (").0
    @count(between(words, "(", ")"), item, label, units)
    @hanging.get_or_insert(label, 0) += units
  } else {
    (left, right) = (between(words, "from ", " to "), between(words, " to ", " ("))
    @count(left, item, labels_of(left).reversed()[0], units)
    @count(right, item, labels_of(right)[0], units)
    @links.push((left, right, units, between(words, "(", ")")))
  }
}

// Returns the heading that a cluster's entries call for, after its rank in the report.
fn heading_of(entries: [Str]) -> (Int, Str) {
  if entries.any(entry => entry.contains("billed, never arrived")) {
    return (1, "something is billed but never arrived")
  }

  if entries.any(entry => entry.starts_with("  ! ")) { return (2, "some units are unmatched") }
  are_all_links = entries.all(entry => entry.ends_with("(stated)") or entry.ends_with("(inferred)"))
  if not are_all_links { return (3, "quantities agree, but read the remarks") }
  (4, "all quantities agree")
}

fn supplied_units(papers: Paperwork) -> Map<(Text, Text), Int> {
  var tally = Tally {}
  for line in papers.lines {
    if line.quantity == 0 { continue }
    name = "{line.document.folded_number} line {line.number}"
    for label in labels_of(name) { tally.count(name, line.item, label, line.quantity) }
  }

  tally.units
}

test "every line adds up in the report, and so do its headings and totals" (seed: u64) {
  var rng = random.new(seed)
  for papers in [messy_papers(edit rng), crowded_papers(edit rng)] {
    found = Findings(papers)
    report = text(found)
    sections = report.split_text("\n\n").map(section => section.lines())

    var tally = Tally {}, ranks = List<Int>()
    for number in 1..sections.size {
      entries = sections[number][1..]
      (rank, heading) = heading_of(entries)
      expect sections[number][0] == "Cluster {number}: {heading}"
      ranks.push(rank)
      for entry in entries { tally.read_entry(entry) }
    }

    expect ranks.is_sorted()
    expect tally.units == supplied_units(papers)

    links: List<(Text, Text, Int, Text)> = found.ledger.links.map(link => {
      basis: Text = if link.is_stated { "stated" } else { "inferred" }
      (papers.line_name(link.left), papers.line_name(link.right), Int(link.units), basis)
    })

    expect tally.links.sorted() == links.sorted()

    expect sections[0][0].words().filter_map(word => word.to_int())
      == [papers.lines.size, papers.documents.size, sections.size - 1]
    expect sections[0][1..].map(total => split_count(total))
      == ["billed, never arrived", "not billed", "not ordered", "not delivered"].map(
        label => (tally.hanging.get(label) else 0, label)
      )
  }
}

test "the largest quantities are added up and written in full" {
  report = text(Findings(papers_of("invoice,I,pen,999999999999\ninvoice,I,pen,999999999999")))
  expect report.lines()[1] == "  1,999,999,999,998 billed, never arrived"
  expect report.contains("  ! pen: 999,999,999,999 billed, never arrived (I line 2)\n")
}

test "documents of different kinds that have one number are told apart" {
  report = text(Findings(papers_of("order,1,pen,5\ndelivery,1,pen,5,1\ninvoice,I,pen,5")))
  expect report.lines()[7..] == [
    "  pen: 5 from order 1 line 1 to delivery note 1 line 1 (stated)",
    "  pen: 5 from delivery note 1 line 1 to I line 1 (inferred)",
  ]
}

test "no two lines have one name" (places: List<(paperwork.Kind, Bool)>) {
  rows = places.map(((kind, is_first)) => "{kind.name},{if is_first { 1 } else { 2 }},pen,1\n")
  papers = papers_of(rows.join(""))
  names = List.filled_by(papers.lines.size, line => papers.line_name(line))
  expect Set.of(names).size == names.size
}
