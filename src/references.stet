// What the references say about which lines belong together.
import ./paperwork { Kind, Line, Reference }

pub type Relation = named | open | ruled_out

// A line that refers to some orders thereby rules out the others, and so for each kind. But it's
// enough for either line to name the other.
pub fn relation(a: Line, b: Line) -> Relation {
  if names(a, b) or names(b, a) { return :named }
  if refers_to(a, b.kind()) or refers_to(b, a.kind()) { :ruled_out } else { :open }
}

fn names(line: Line, other: Line) -> Bool {
  line.references.any(reference => {
    reference.document == other.document
      and (reference.line_number is none or reference.line_number == other.number)
  })
}

fn refers_to(line: Line, kind: Kind) -> Bool {
  line.references.any(reference => reference.document.kind == kind)
}

// Compares the orders that two lines refer to, whether or not those were supplied.
pub fn relation_by_orders(a: Line, b: Line) -> Relation {
  if not (refers_to(a, :order) and refers_to(b, :order)) { return :open }
  has_common_order = a.references.any(ours => {
    ours.document.kind == :order and b.references.any(theirs => overlap(ours, theirs))
  })

  if has_common_order { :named } else { :ruled_out }
}

fn overlap(a: Reference, b: Reference) -> Bool {
  a.document == b.document
    and (a.line_number is none or b.line_number is none or a.line_number == b.line_number)
}
