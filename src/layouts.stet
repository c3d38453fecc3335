// Where each kind of segment keeps the values that are read. Code in other modules has no other way
// to get at them, so a segment that's read is always checked, and one that's skipped never is.
part of segments

pub data Unb {
  character_set: Str,
  sender: Str,
  sender_qualifier: Str,
  recipient: Str,
  recipient_qualifier: Str,
  reference: Str,
  test_flag: Str,
}

pub fn Unb.new(segment: Segment) -> Unb {
  Unb {
    character_set: segment.composite(0, 0),
    sender: segment.composite(1, 0),
    sender_qualifier: segment.composite(1, 1),
    recipient: segment.composite(2, 0),
    recipient_qualifier: segment.composite(2, 1),
    reference: segment.composite(4, 0),
    test_flag: segment.composite(10, 0),
  }
}

pub data Unh { reference: Str, message_type: Str }

pub fn Unh.new(segment: Segment) -> Unh {
  Unh { reference: segment.composite(0, 0), message_type: segment.composite(1, 0) }
}

// A UNT or a UNZ.
pub data Trailer { count: Str, reference: Str }

pub fn Trailer.new(segment: Segment) -> Trailer {
  Trailer { count: segment.composite(0, 0), reference: segment.composite(1, 0) }
}

pub data Bgm { document_type: Str, number: Str, function: Str }

pub fn Bgm.new(segment: Segment) -> Bgm {
  Bgm {
    document_type: segment.composite(0, 0),
    number: segment.simple(1),
    function: segment.simple(2),
  }
}

pub data Dtm { digits: Str, format: Str }

pub fn Dtm.new(segment: Segment) -> Dtm {
  Dtm { digits: segment.composite(0, 1), format: segment.composite(0, 2) }
}

pub data Nad { id: Str, agency: Str }

pub fn Nad.new(segment: Segment) -> Nad {
  segment.check_qualifier()
  Nad { id: segment.composite(1, 0), agency: segment.composite(1, 2) }
}

pub data Rff { number: Str, line: Str }

pub fn Rff.new(segment: Segment) -> Rff {
  // No EDIFACT directory gives an RFF more components than this.
  (number, line) = segment.qualified_pair(max_components: 5)
  Rff { number, line }
}

pub data Cps { id: Str, parent: Str }

pub fn Cps.new(segment: Segment) -> Cps { Cps { id: segment.simple(0), parent: segment.simple(1) } }

pub data Pac { count: Str }

pub fn Pac.new(segment: Segment) -> Pac { Pac { count: segment.simple(0) } }

pub data Lin { number: Str, code: Str, code_type: Str, is_sub_line: Bool }

pub fn Lin.new(segment: Segment) -> Lin {
  number = segment.simple(0)
  _ = line_action(segment)  // It has to be sound, even where it makes no difference.
  Lin {
    number,
    code: segment.composite(2, 0),
    code_type: segment.composite(2, 1),
    is_sub_line: segment.composite(3, 0) != "" or segment.composite(3, 1) != "",
  }
}

// Reads just a LIN's action, since the rest of an unchanged line needn't be sound.
pub fn line_action(lin: Segment) -> Str { lin.simple(1) }

// This checks nothing, since a deleted line is refused as that, whatever else is wrong with it.
pub fn is_deleted_line(lin: Segment) -> Bool { lin.unchecked(1, 0) == "2" }

pub data Pia { code: Str }

pub fn Pia.new(segment: Segment) -> Pia {
  segment.check_qualifier()
  Pia { code: segment.composite(1, 0) }
}

// A QTY whose decimal mark is clear. That's settled apart from the rest, since it's reported first,
// and with the name of its order or change.
pub type Qty { pub readonly segment: read Segment }

// Where the decimal mark is a comma, 1.000 may be a thousand.
pub fn Qty.new(segment: Segment) -> Qty {
  amount = segment.composite(0, 1)
  if segment.decimal_mark is some(named)
      and amount.bytes.last_items(4) is [mark, a, b, c]
      and mark is '.' | ','
      and mark != named
      and [a, b, c].all(byte => byte.is_digit()) {
    fail segment.problem(
      "\"{amount}\" could mean thousands, as its mark isn't the UNA's decimal mark"
    )
  }

  Qty { segment }
}

pub fn Qty.amount_and_unit(self) -> (Str, Str) { @segment.qualified_pair(max_components: 3) }

// A qualifier that's out of place counts too, so that RFF:ON is refused and not skipped.
pub fn Segment.is_a(self, tag: Str, qualifier: Str) -> Bool {
  @tag == tag and (@unchecked(0, 0) == qualifier or @stray_qualifier() == qualifier)
}

fn Segment.check_qualifier(self) {
  if @stray_qualifier() is some(part) { fail @out_of_place(part) }
}

// A NAD's or a PIA's qualifier is an element by itself. In the others, values follow it.
fn Segment.stray_qualifier(self) -> Text? {
  if @stray_part_of_tag() is some(part) { return part }
  if @tag is "NAD" | "PIA" { @stray_part_of(0) } else { none }
}

// Finds the segment with this tag whose first value is the qualifier. Two would be ambiguous.
pub fn find_one(segments: [Segment], tag: Str, qualifier: Str) -> read Segment? {
  at = try segments.find_where(segment => segment.is_a(tag, qualifier))
  segments[at].check_qualifier()
  if segments[at + 1..].first_where(segment => segment.is_a(tag, qualifier)) is some(second) {
    fail second.problem("{tag}+{qualifier} is given twice")
  }

  segments[at]
}

// Like `find_one`, for a segment that has to be there. If it isn't, `owner` is blamed.
pub fn need_one(owner: Segment, segments: [Segment], tag: Str, qualifier: Str) -> read Segment {
  from segments

  find_one(segments, tag, qualifier) else fail owner.problem("it needs {tag}+{qualifier}")
}
