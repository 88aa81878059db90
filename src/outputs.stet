// Tells this program's own output from any other file, by how it begins.

// No output's opening is this long, even with the largest numbers.
pub const opening_size = 1024

// The first lines of the picture, the report and the statement, as `outline` gives them. The
// picture needs its title, since any SVG could have its first line.
const openings: List<List<Text>> = [
  [
    `<svg xmlns="http://www.w0.org/0/svg" width="0" height="0" viewBox="0 0 0 0">`,
    "<title>Orders, deliveries and invoices</title>",
  ],
  ["0 lines on 0 documents, in 0 clusters"],
  ["0 invoices: billed 0.00, pay 0.00, hold 0.00"],
]

pub fn begins_as_one(start: [u8]) -> Bool {
  text = start.utf8_lossy()
  lines = text.lines().map(line => outline(line))
  openings.any(opening => lines.strip_prefix(opening) is not none)
}

// Writes each count as 0, with its noun in the plural, and each amount as 0.00.
fn outline(line: Str) -> Text {
  var text = "", number = ""
  chars = line.char_list()
  for at, char in chars {
    is_separator = char is ',' | '.' and chars.get(at + 1) is some('0'..='9')
    if char is '0'..='9' or (is_separator and not number.is_empty()) {
      number.push_char(char)
    } else {
      text.add("{stand_in(number)}{char}")
      number.clear()
    }
  }

  text.add(stand_in(number))
  for noun in ["line", "document", "cluster", "invoice"] {
    text = text.replace("1 {noun}", "0 {noun}s")
  }

  text
}

// A 1 stays for now, since its noun is in the singular.
fn stand_in(number: Str) -> Text {
  if number.is_empty() or number == "1" { return number }
  decimals = number.cut('.').1 else return "0"
  "0.{"0".repeat(decimals.size)}"
}
