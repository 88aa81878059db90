// Draws the findings as an SVG, with a panel for each cluster. style.html has the colors and fonts.
import markup
import unicode
import unicode/wrapping
import ./clusters { Verdict }
import ./findings { Findings }
import ./frame {
  Frame, card_padding, label_width, lead, margin, panel_padding, small_char_width, small_width,
}
import ./layout { PlacedCard, PlacedLink, PlacedStub, Row }
import ./ledger { Gap, Ledger, Side }
import ./paperwork { Kind, Paperwork }

const style: Html = embed "style.html"
const header_height = 112
const panel_heading_height = 66
const remark_pitch = 18

pub fn svg(findings: Findings) -> Text {
  frame = Frame(findings)
  var panels = List<Html>(), height = header_height
  for at in 0..findings.clusters.size {
    (drawn, panel_height) = panel(findings, frame, at)
    panels.push("<g transform='translate(0 {height})'>\n{drawn}</g>\n")
    height += panel_height + margin
  }

  width = frame.width()

  // `-o` knows a picture by its first two lines, so see outputs.stet before you change them.
  page: Html = """
    <svg xmlns="http://www.w3.org/2000/svg" width="{width}" height="{height}" viewBox="0 0 {width} {height}">
    <title>Orders, deliveries and invoices</title>
    {style}<rect class="page" width="{width}" height="{height}"/>
    {header(findings, frame)}{panels}</svg>

    """
  page.xml()
}

fn header(findings: Findings, frame: Frame) -> Html {
  var totals = List<Html>(), x = margin
  for gap in reverse Gap.all {
    units = findings.ledger.total(gap)
    if units == 0 { continue }
    label = "{units.with_commas()} {gap.label}"
    totals.push("<g class='stub {verdict_of(gap).name}'>{pill(x, 88, label)}</g>\n")
    x += label_width(label) + 8
  }

  outcome = if totals.is_empty() { "No units are unmatched." } else { "Unmatched units in all:" }
  key_x = frame.width() - margin - 200
  """
    <text class="title" x="{margin}" y="42">Orders, deliveries and invoices</text>
    <text class="key muted" x="{margin}" y="68">{findings.summary()}. {outcome}</text>
    {totals}<g class="link"><path class="wire" d="M{key_x} 38h42"/></g>
    <text class="key" x="{key_x + 52}" y="42">stated by a reference</text>
    <g class="link inferred"><path class="wire" d="M{key_x} 58h42"/></g>
    <text class="key" x="{key_x + 52}" y="62">inferred, so check it</text>

    """
}

fn verdict_of(gap: Gap) -> Verdict {
  if gap == :never_arrived { :never_arrived } else { :unmatched }
}

table column_title(kind: Kind) -> Str {
  :order    => "ORDERED"
  :delivery => "DELIVERED"
  :invoice  => "INVOICED"
}

// Returns a cluster's panel, and its height.
fn panel(findings: Findings, frame: Frame, at: Size) -> (Html, Int) {
  cluster = findings.clusters[at]
  ledger = findings.ledger
  placed = layout.lay_out(findings, cluster)
  left = frame.edge(:order, :left)

  var parts = List<Html>()
  for kind in Kind.all {
    parts.push(
      "<text class='column' x='{frame.edge(kind, :left)}' y='-10'>{column_title(kind)}</text>\n"
    )
  }

  parts.append(placed.links.map(each => link(ledger.papers, frame, each)))
  parts.append(placed.stubs.map(each => stub(ledger.papers, frame, each)))
  parts.append(placed.cards.map(each => card(findings, frame, each)))

  var y = placed.height
  text_width = F64(frame.edge(:invoice, :right) - left)
  for number, remark in findings.remarks(cluster) {
    if number == 0 { y += 8 }
    for text in wrapping.at_spaces(remark, text_width, each => F64(small_width(each))) {
      y += remark_pitch
      parts.push("<text class='remark' x='{left}' y='{y}'>{text}</text>\n")
    }
  }

  height = panel_heading_height + y + panel_padding
  drawn: Html = """
    <rect class="panel" x="{margin}" width="{frame.width() - 2 * margin}" height="{height}" rx="8"/>
    <g class="{cluster.verdict.name}"><text class="heading ink" x="{left}" y="28">Cluster {at + 1}: {cluster.verdict.label}</text></g>
    <g transform="translate(0 {panel_heading_height})">
    {parts}</g>

    """
  (drawn, height)
}

fn card(findings: Findings, frame: Frame, placed: PlacedCard) -> Html {
  ledger = findings.ledger
  document = ledger.papers.documents[placed.document]
  x = frame.edge(document.kind, :left)
  width = frame.card_width
  date = if document.date is some(day) { "{day}" } else { "" }
  rows = placed.rows.map(each => row(ledger, frame, x, each))
  """
    <g class="card">
    {rows}<rect class="band" x="{x}" y="{placed.top}" width="{width}" height="{layout.heading_height}"/>
    <text class="strong light" x="{x + card_padding}" y="{placed.top + 19}">{document.number}</text>
    <text class="light end" x="{x + width - card_padding}" y="{placed.top + 18}">{date}</text>
    {footer(frame, placed)}<rect class="outline" x="{x}" y="{placed.top}" width="{width}" height="{placed.height}"/>
    </g>

    """
}

fn footer(frame: Frame, placed: PlacedCard) -> Html {
  shown = placed.footer else return ""
  outcome = if shown.holds_money { "held" } else { "cleared" }
  x = frame.edge(:invoice, :right) - card_padding
  y = placed.top + placed.height - layout.footer_height + 19
  "<text class='strong end {outcome}' x='{x}' y='{y}'>{shown.label}</text>\n"
}

table mark(verdict: Verdict) -> Str {
  :agrees or :remarked => "✓"
  :unmatched           => "≠"
  :never_arrived       => "!"
}

// Small print is cut to fit, and is given in full in the row's tooltip.
fn row(ledger: Ledger, frame: Frame, x: Int, placed: Row) -> Html {
  line = ledger.papers.lines[placed.line]
  verdict = clusters.line_verdict(ledger, placed.line)
  details = layout.details(line)
  text_x = x + card_padding + frame.number_width
  right = x + frame.card_width - card_padding
  y = placed.top + (placed.height - details.size * layout.text_pitch) / 2 + 4

  var small_print = List<Html>()
  for at, detail in details {
    shown = unicode.truncate(detail, (right - text_x) / small_char_width)
    small_print.push(
      "<text class='muted' x='{text_x}' y='{y + (at + 1) * layout.text_pitch}'>{shown}</text>"
    )
  }

  tooltip = ([ledger.papers.line_name(placed.line)] + details).join(" · ")
  """
    <g class="row {verdict.name}"><title>{tooltip}</title>
    <rect class="tint" x="{x}" y="{placed.top}" width="{frame.card_width}" height="{placed.height}"/>
    <text class="muted" x="{x + card_padding}" y="{y}">{line.number}</text>
    <text class="strong" x="{text_x}" y="{y}">{line.item}</text>
    <text class="strong end ink" x="{right}" y="{y}">{line.quantity.with_commas()} {mark(verdict)}</text>
    {small_print}</g>

    """
}

// The count is at both ends, so that each line can be added up where it stands.
fn link(papers: Paperwork, frame: Frame, placed: PlacedLink) -> Html {
  (left, right) = (papers.lines[placed.link.left], papers.lines[placed.link.right])
  (start, end) = (frame.edge(left.kind(), :right), frame.edge(right.kind(), :left))
  curve_start = start + frame.lane(left.kind(), :right)
  curve_end = end - frame.lane(right.kind(), :left)
  middle = (curve_start + curve_end) / 2
  (from_y, to_y) = (placed.left_y, placed.right_y)
  path =
    "M{start} {from_y}H{curve_start}C{middle} {from_y} {middle} {to_y} {curve_end} {to_y}H{end}"

  count = placed.link.units.with_commas()
  """
    <g class="link {placed.link.basis()}"><title>{placed.link.describe(papers)}</title>
    <path class="halo" d="{path}"/><path class="wire" d="{path}"/>
    {port_label(start, :right, from_y, count)}{port_label(end, :left, to_y, count)}</g>

    """
}

fn stub(papers: Paperwork, frame: Frame, placed: PlacedStub) -> Html {
  x = frame.edge(papers.lines[placed.line].kind(), placed.side)
  reach = if placed.side == :left { -lead } else { lead }
  """
    <g class="stub {verdict_of(placed.stub.gap).name}"><path d="M{x} {placed.y}h{reach}"/>
    {port_label(x, placed.side, placed.y, placed.stub.label())}</g>

    """
}

// Draws a label just outside one edge of a card.
fn port_label(edge: Int, side: Side, y: Int, text: Str) -> Html {
  pill(if side == :left { edge - lead - label_width(text) } else { edge + lead }, y, text)
}

fn pill(x: Int, y: Int, text: Str) -> Html {
  width = label_width(text)
  outline: Html = "<rect x='{x}' y='{y - 8}' width='{width}' height='16' rx='8'/>"
  "{outline}<text class='middle' x='{x + width / 2}' y='{y + 4}'>{text}</text>"
}
