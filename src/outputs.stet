// Tells this program's own output from any other file, by how it begins.

// No output's opening is this long, even with the largest numbers.
pub const opening_size = 1024

// The first lines of the picture, the report and the statement, as `outline` gives them. The
// picture needs its title, since any SVG could have its first line.
const openings: List<List<Text>> = [
  [
    `<svg xmlns="http://www.w0.org/0/svg" width="0" height="0" viewBox="0 0 0 0">`,
    "<title>Orders, deliveries and invoices</title>",
  ],
  ["0 line on 0 document, in 0 cluster"],
  ["0 invoice: billed 0, pay 0, hold 0"],
]

pub fn begins_as_one(start: [u8]) -> Bool {
  text = start.utf8_lossy()
  lines = text.lines().map(line => outline(line))
  openings.any(opening => lines.strip_prefix(opening) is not none)
}

// Writes each number, such as 1,234.50, as 0, and the noun that it counts in the singular.
fn outline(line: Str) -> Text {
  var text = "", was_in_number = false
  chars = line.char_list()
  for at, char in chars {
    is_separator = was_in_number and char is ',' | '.' and chars.get(at + 1) is some('0'..='9')
    is_in_number = char is '0'..='9' or is_separator
    if not is_in_number { text.push_char(char) } else if not was_in_number { text.push('0') }
    was_in_number = is_in_number
  }

  for noun in ["line", "document", "cluster", "invoice"] {
    text = text.replace("0 {noun}s", "0 {noun}")
  }

  text
}
