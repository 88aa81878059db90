// Tells this program's own output from any other file, by how it begins.

// No output's opening is this long, even with the largest numbers.
pub const opening_size = 1024

// Samples of how picture.svg, report.text and statement.text begin. A file may have other numbers.
// The picture needs its title, since any SVG could have its first line. If you reword one of those,
// add a sample and keep the old one, so that files that were saved earlier can still be replaced.
const openings: List<Text> = [
  """
    <svg xmlns="http://www.w3.org/2000/svg" width="900" height="600" viewBox="0 0 900 600">
    <title>Orders, deliveries and invoices</title>
    """,
  "30 lines on 16 documents, in 3 clusters",
  "2 invoices: billed 72.00, pay 40.00, hold 32.00",
]

// What those openings count.
const nouns: List<Text> = ["line", "document", "cluster", "invoice"]

const digits = ascii_set("0123456789")

pub fn begins_as_one(start: [u8]) -> Bool {
  lines = outline(start.utf8_lossy())
  openings.any(opening => lines.strip_prefix(outline(opening)) is not none)
}

// Returns a text's lines with a stand-in for each number. So texts that differ only in their counts
// and amounts have the same outline.
fn outline(text: Str) -> List<Text> {
  text.lines().map(line => {
    var outlined = "", rest = line
    while rest.bytes.find_in(digits) is some(start) {
      (replacement, size) = stand_in(rest[start..])
      outlined.add("{rest[..start]}{replacement}")
      rest = rest[start + size..]
    }

    outlined + rest
  })
}

// Returns what stands for the number at the start of a text, and how many bytes it stands for.
// Stand-ins are numbers too, so that no other text can pass for one.
fn stand_in(text: Str) -> (Text, Int) {
  for noun in nouns {
    singular = "1 {noun}"
    if text.starts_with(singular) { return ("0 {noun}s", singular.size) }
  }

  number = leading_number(text)
  replacement: Text = match number.cut('.') {
    (whole, none) if whole != "1" => "0"
    (_, some(decimals)) if decimals.size == 2 => "0.00"
    else => number  // No output begins with other decimals, or with a 1 that has no noun.
  }

  (replacement, number.size)
}

// A comma or a point is part of a number if a digit follows it.
fn leading_number(text: Str) -> Str {
  var end = text.bytes.skip(0, digits)
  while text.get(end) is some(',' | '.') and text.get(end + 1) is some('0'..='9') {
    end = text.bytes.skip(end + 1, digits)
  }

  text[..end]
}
