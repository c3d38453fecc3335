// What orders and notices have in common: sections, lines, quantities and links to other documents.
import ./products { Catalog }
import ./quantity { Quantity, unit_for_code }
import ./segments { Lin, Qty, Rff, Segment, is_deleted_line }

// What a LIN says. The code type is EN for an EAN, for instance.
pub data Item { number: Int, code: Text, code_type: Text }

// Splits the segments before each one with this tag. The first part is what comes before them all.
pub fn split_at(segments: [Segment], tag: Str) -> ([Segment], List<[Segment]>) {
  claim result.0 == before_first(segments, tag) and result.1 == sections_of(segments, tag)

  var parts = List<[Segment]>(), start = 0
  for at, segment in segments {
    invariant parts + [segments[start..at]]
      == [before_first(segments[..at], tag)] + sections_of(segments[..at], tag)

    if segment.tag == tag {
      parts.push(segments[start..at])
      start = at
    }
  }

  parts.push(segments[start..])
  before = parts.remove(0)
  (before, parts)
}

pub spec fn before_first(segments: [Segment], tag: Str) -> [Segment] {
  segments[..segments.find_where(segment => segment.tag == tag) else segments.size]
}

// Each segment with the tag starts a section, and any other joins the one before it.
pub spec fn sections_of(segments: [Segment], tag: Str) -> [[Segment]] {
  claim (result.size == 0) == every segment in segments { segment.tag != tag }
  claim every section in result { section.size > 0 and section[0].tag == tag }

  last = segments.last() else return []
  earlier = sections_of(segments[..segments.size - 1], tag)
  if last.tag == tag { return earlier + [[last]] }
  open = earlier.last() else return []
  earlier[..earlier.size - 1] + [open + [last]]
}

// Finds the first RFF with this qualifier that names a document other than the message's own.
pub fn other_reference(header: [Segment], qualifier: Str, own_number: Str) -> read Segment? {
  from header
  claim if succeeds and result is none {
    every rff in header {
      if rff.is_a("RFF", qualifier) { rff.value(0, 1) == "" or rff.value(0, 1) == own_number }
    }
  }

  for rff in header {
    if not rff.is_a("RFF", qualifier) { continue }

    number = Rff(rff).number
    if number != "" and number != own_number { return rff }
  }

  none
}

pub fn read_line_number(segment: Segment, digits: Str) -> Int {
  digits.parse_digits(10) else fail segment.problem("the line number must be a whole number")
}

pub fn check_action(lin: Segment) {
  if is_deleted_line(lin) { fail lin.problem("the line is marked as deleted") }
}

pub fn read_item_number(lin: Segment) -> Int {
  stated = Lin(lin)

  // A sub-line lists goods that its main line has already counted.
  if stated.is_sub_line { fail lin.problem("sub-lines aren't supported") }
  read_line_number(lin, stated.number)
}

pub fn read_item(lin: Segment) -> Item {
  stated = Lin(lin)
  Item {
    number: read_item_number(lin),
    code: lin.required("a product code", stated.code),
    code_type: lin.repeatable(stated.code_type),
  }
}

// The unit is settled as it's read, since it decides which messages are copies: 5 EA are 5 BO under
// a bottle's code and not under a case's, and 5 CS of crates are 5 EA. `code` is the LIN's.
pub fn read_quantity(qty: Qty, code: Str, catalog: Catalog) -> Quantity {
  claim if succeeds {
    unit_for_code(qty.segment.value(0, 2), catalog.is_case_code(code)) is some(stated)
      and result.unit == catalog.simplest_unit(code, stated)
      and Quantity.parse(qty.segment.value(0, 1), result.unit) == result
  }

  (amount, unit_code) = qty.amount_and_unit()
  unit = unit_for_code(unit_code, catalog.is_case_code(code))
    else fail qty.segment.problem("unknown unit \"{unit_code}\"")
  Quantity.parse(amount, catalog.simplest_unit(code, unit))
    else fail qty.segment.problem("the quantity must be a number of up to 15 digits, with no sign")
}
