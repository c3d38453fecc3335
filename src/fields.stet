// The segments that orders and dispatch notices have in common.
import ./products { Catalog }
import ./quantity { Quantity, unit_for_code }
import ./segments { Segment }

// What a LIN says. The code type is EN for an EAN, for instance.
pub data Item { number: Int, code: Text, code_type: Text }

pub const rff_components = 5  // as many as any EDIFACT directory gives it

// Splits the segments before each one with this tag. The first part is what comes before them all.
pub fn split_at(segments: [Segment], tag: Str) -> ([Segment], List<[Segment]>) {
  claim result.0 == before_first(segments, tag) and result.1 == sections_of(segments, tag)

  var parts = List<[Segment]>(), start = 0
  for at, segment in segments {
    invariant parts + [segments[start..at]]
      == [before_first(segments[..at], tag)] + sections_of(segments[..at], tag)

    if segment.tag == tag {
      parts.push(segments[start..at])
      start = at
    }
  }

  parts.push(segments[start..])
  before = parts.remove(0)
  (before, parts)
}

pub spec fn before_first(segments: [Segment], tag: Str) -> [Segment] {
  segments[..segments.find_where(segment => segment.tag == tag) else segments.size]
}

// Each segment with the tag starts a section, and any other joins the one before it.
pub spec fn sections_of(segments: [Segment], tag: Str) -> [[Segment]] {
  claim (result.size == 0) == every segment in segments { segment.tag != tag }
  claim every section in result { section.size > 0 and section[0].tag == tag }

  last = segments.last() else return []
  earlier = sections_of(segments[..segments.size - 1], tag)
  if last.tag == tag { return earlier + [[last]] }
  open = earlier.last() else return []
  earlier[..earlier.size - 1] + [open + [last]]
}

// Finds the segment with this tag whose first value is the qualifier. Two would be ambiguous.
pub fn find_one(segments: [Segment], tag: Str, qualifier: Str) -> read Segment? {
  at = try segments.find_where(segment => segment.is_a(tag, qualifier))
  segments[at].check_parts()
  if segments[at + 1..].first_where(segment => segment.is_a(tag, qualifier)) is some(second) {
    fail second.problem("{tag}+{qualifier} is given twice")
  }

  segments[at]
}

// Like `find_one`, for a segment that has to be there. If it isn't, `owner` is blamed.
pub fn need_one(owner: Segment, segments: [Segment], tag: Str, qualifier: Str) -> read Segment {
  from segments

  find_one(segments, tag, qualifier) else fail owner.problem("it needs {tag}+{qualifier}")
}

// Finds the first RFF with this qualifier that names a document other than the message's own.
pub fn other_reference(header: [Segment], qualifier: Str, own_number: Str) -> read Segment? {
  from header
  claim if succeeds and result is none {
    every rff in header {
      if rff.is_a("RFF", qualifier) { rff.value(0, 1) == "" or rff.value(0, 1) == own_number }
    }
  }

  for rff in header {
    if not rff.is_a("RFF", qualifier) { continue }

    rff.check_size(rff_components)
    number = rff.value(0, 1)
    if number != "" and number != own_number { return rff }
  }

  none
}

pub fn read_line_number(segment: Segment, digits: Str) -> Int {
  digits.parse_digits(10) else fail segment.problem("the line number must be a whole number")
}

pub fn check_action(lin: Segment) {
  if lin.value(1) == "2" { fail lin.problem("the line is marked as deleted") }
}

pub fn read_item_number(lin: Segment) -> Int {
  lin.check_parts()

  // A sub-line lists goods that its main line has already counted.
  if not (lin.value(3).is_empty() and lin.value(3, 1).is_empty()) {
    fail lin.problem("sub-lines aren't supported")
  }

  read_line_number(lin, lin.value(0))
}

pub fn read_item(lin: Segment) -> Item {
  Item {
    number: read_item_number(lin),
    code: lin.required("a product code", 2),
    code_type: lin.text(2, 1),
  }
}

// Where the decimal mark is a comma, 1.000 may be a thousand.
pub fn check_mark(qty: Segment) {
  named = qty.decimal_mark else return
  amount = qty.value(0, 1)
  if amount.bytes.last_items(4) is [mark, a, b, c]
      and mark is '.' | ','
      and mark != named
      and [a, b, c].all(byte => byte.is_digit()) {
    fail qty.problem("\"{amount}\" could mean thousands, as its mark isn't the UNA's decimal mark")
  }
}

// The unit is settled as it's read, since it decides which messages are copies: 5 EA are 5 BO under
// a bottle's code and not under a case's, and 5 CS of crates are 5 EA. `code` is the LIN's.
pub fn read_quantity(qty: Segment, code: Str, catalog: Catalog) -> Quantity {
  claim if succeeds {
    unit_for_code(qty.value(0, 2), catalog.is_case_code(code)) is some(stated)
      and result.unit == catalog.simplest_unit(code, stated)
      and Quantity.parse(qty.value(0, 1), result.unit) == result
  }

  qty.check_size(3)
  unit = unit_for_code(qty.value(0, 2), catalog.is_case_code(code))
    else fail qty.problem("unknown unit \"{qty.value(0, 2)}\"")
  Quantity.parse(qty.value(0, 1), catalog.simplest_unit(code, unit))
    else fail qty.problem("the quantity must be a number of up to 15 digits, with no sign")
}
