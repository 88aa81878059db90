// Works out the picture's widths, which every cluster shares so that the columns line up.
import unicode
import ./findings { Findings }
import ./layout { footer_of }
import ./ledger { Side }
import ./paperwork { Kind }

pub const margin = 20
pub const panel_padding = 20
pub const card_padding = 10

// The length of the wire between a card and a label on it.
pub const lead = 8

const min_card_width = 240
const curve_width = 130

// An SVG can't measure its text, so these estimates are generous.
pub const small_char_width = 7
const strong_char_width = 8

pub fn small_width(text: Str) -> Int { unicode.display_width(text) * small_char_width }

fn strong_width(text: Str) -> Int { unicode.display_width(text) * strong_char_width }

pub fn label_width(text: Str) -> Int { text.size * 6 + 14 }

// `number_width` is the room for a line's number. Beside each card is a lane for its labels, where
// links run level so that none passes through another's label.
pub type Frame {
  pub readonly card_width: Int,
  pub readonly number_width: Int,
  lanes: Map<(Kind, Side), Int>,
}

// Cards are wide enough for every item, quantity, document number and footer in full.
pub fn Frame.new(findings: Findings) -> Frame {
  ledger = findings.ledger
  papers = ledger.papers
  var frame = Frame { card_width: min_card_width, number_width: 0, lanes: Map() }
  for line in papers.lines {
    frame.number_width = max(frame.number_width, small_width("{line.number} "))
  }

  for at, document in papers.documents {
    frame.fit_in_card(strong_width("{document.number} ") + small_width("2027-01-31"))
    if footer_of(findings, at) is some(footer) { frame.fit_in_card(strong_width(footer.label)) }
  }

  for at, line in papers.lines {
    frame.fit_in_card(
      frame.number_width + strong_width("{line.item}  {line.quantity.with_commas()} ✓")
    )
    for side in Side.all {
      // No link's count is longer than its line's quantity.
      longest = ledger.stub(at, side)?.label() else line.quantity.with_commas()
      widest = max(label_width(longest), label_width(line.quantity.with_commas()))
      edit lane = frame.lanes.get_or_insert((line.kind(), side), 0)
      lane = max(lane, lead + widest)
    }
  }

  frame
}

fn Frame.fit_in_card(edit self, content_width: Int) {
  @card_width = max(@card_width, content_width + 2 * card_padding)
}

// A column that has no lines has no lanes.
pub fn Frame.lane(self, kind: Kind, side: Side) -> Int { @lanes.get((kind, side)) else 0 }

pub fn Frame.edge(self, kind: Kind, side: Side) -> Int {
  var x = margin + panel_padding
  for column in 0..Int(kind) {
    x += @card_width
      + @lane(Kind.all[column], :right)
      + curve_width
      + @lane(Kind.all[column + 1], :left)
  }

  if side == :left { x } else { x + @card_width }
}

pub fn Frame.width(self) -> Int { @edge(:invoice, :right) + panel_padding + margin }
