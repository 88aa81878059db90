// What the references say about which lines belong together.
import ./paperwork { Kind, Line, Reference }

pub type Relation = named | open | ruled_out

// These are the terms that claims use for what the papers state.
spec fn cites(line: Line, other: Line) -> Bool {
  any reference in line.references {
    reference.document == other.document
      and if reference.line_number is some(number) { number == other.number }
  }
}

pub spec fn mentions(line: Line, kind: Kind) -> Bool {
  any reference in line.references { reference.document.kind == kind }
}

pub spec fn are_named(a: Line, b: Line) -> Bool { cites(a, b) or cites(b, a) }

// One of the lines says that it belongs elsewhere, and neither names the other.
pub spec fn are_at_odds(a: Line, b: Line) -> Bool {
  not are_named(a, b) and (mentions(a, b.document.kind) or mentions(b, a.document.kind))
}

pub spec fn share_an_order(a: Line, b: Line) -> Bool {
  claim if result { mentions(a, :order) and mentions(b, :order) }

  any ours in a.references {
    any theirs in b.references {
      ours.document.kind == :order
        and ours.document == theirs.document
        and if ours.line_number is some(number) and theirs.line_number is some(other) {
          number == other
        }
    }
  }
}

pub spec fn differ_on_orders(a: Line, b: Line) -> Bool {
  mentions(a, :order) and mentions(b, :order) and not share_an_order(a, b)
}

// A line that refers to some orders thereby rules out the others, and so for each kind. But it's
// enough for either line to name the other.
pub fn relation(a: Line, b: Line) -> Relation {
  claim (result == :named) == are_named(a, b), (result == :ruled_out) == are_at_odds(a, b)

  if names(a, b) or names(b, a) { return :named }
  if refers_to(a, b.kind()) or refers_to(b, a.kind()) { :ruled_out } else { :open }
}

pub fn names(line: Line, other: Line) -> Bool {
  line.references.any(reference => {
    reference.document == other.document
      and (reference.line_number is none or reference.line_number == other.number)
  })
}

pub fn refers_to(line: Line, kind: Kind) -> Bool {
  line.references.any(reference => reference.document.kind == kind)
}

// Compares the orders that two lines refer to, whether or not those were supplied.
pub fn relation_by_orders(a: Line, b: Line) -> Relation {
  claim (result == :named) == share_an_order(a, b), (result == :ruled_out) == differ_on_orders(a, b)

  if not (refers_to(a, :order) and refers_to(b, :order)) { return :open }
  has_common_order = a.references.any(ours => {
    ours.document.kind == :order and b.references.any(theirs => overlap(ours, theirs))
  })

  if has_common_order { :named } else { :ruled_out }
}

fn overlap(a: Reference, b: Reference) -> Bool {
  a.document == b.document
    and (a.line_number is none or b.line_number is none or a.line_number == b.line_number)
}
