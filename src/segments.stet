// EDIFACT's syntax: tagged segments of elements and components, with an escape character.
import ./problem { Problem }

part layouts, segment_rules

// Other modules get its values through layouts.stet, which checks them.
pub type Segment {
  position: Int,  // It counts from 1 in its file, and leaves out a UNA.
  pub readonly tag: Text,
  tag_parts: List<Text> = [],  // the components that follow the tag, as in RFF:ON
  elements: List<List<Text>>,
  decimal_mark: u8? = none,  // the one that its interchange's UNA names
}

// Returns one component, counting from 0 after the tag. EDIFACT lets a sender leave off empty
// values at the end, so one that's absent is "".
fn Segment.unchecked(self, element: Int, component: Int) -> Str {
  claim result == @value(element, component)

  components = @elements.get(element) else return ""
  components.get(component) else ""
}

// Reads a value from an element that may have several. A tag has only one, so a second is likely
// to be the next element, after a mistyped separator.
fn Segment.composite(self, element: Int, component: Int) -> Str {
  if @stray_part_of_tag() is some(part) { fail @out_of_place(part) }
  @unchecked(element, component)
}

// Reads an element that has only one value, as a tag does.
fn Segment.simple(self, element: Int) -> Str {
  value = @composite(element, 0)
  if @stray_part_of(element) is some(part) { fail @out_of_place(part) }
  value
}

// Reads the two values after the qualifier, in a segment that has just one element. A value beyond
// that element has slipped out of its place.
fn Segment.qualified_pair(self, max_components: Size) -> (Str, Str) {
  pair = (@composite(0, 1), @composite(0, 2))
  for at, components in @elements {
    for place, value in components {
      if value != "" and (at > 0 or place >= max_components) {
        fail @problem("\"{value}\" is past its last value")
      }
    }
  }

  pair
}

fn Segment.stray_part_of_tag(self) -> Text? { @tag_parts.first_where(part => part != "") }

fn Segment.stray_part_of(self, element: Int) -> Text? {
  parts = try @elements.get(element)
  for at, part in parts {
    if at > 0 and part != "" { return part }
  }

  none
}

fn Segment.out_of_place(self, part: Str) -> Problem {
  @problem("\"{part}\" is out of place, after a value that has no parts")
}

// Accepts one of its values that a response may repeat. A line break couldn't be read back from
// that.
pub fn Segment.repeatable(self, value: Str) -> Text {
  if value.has('\r') or value.has('\n') { fail @problem("a value has a line break in it") }
  value
}

// Like `repeatable`, for one that can't be empty.
pub fn Segment.required(self, name: Str, value: Str) -> Text {
  if value.is_empty() { fail @problem("it needs {name}") }
  @repeatable(value)
}

pub fn Segment.problem(self, message: Str) -> Problem {
  Problem { message }.inside("segment {@position} ({@tag})")
}

data Separators {
  component: u8 = ':',
  element: u8 = '+',
  decimal_mark: u8? = none,
  escape: u8? = '?',
  segment: u8 = '\'',
}

const usual = Separators {}
const byte_order_mark: [u8; 3] = [0xef, 0xbb, 0xbf]

pub type Reader { rest: [u8], separators: Separators, count: Int = 0 }

pub fn Reader.new(file: [u8]) -> Reader { Reader { rest: file, separators: usual } }

// Returns an interchange's first segment, after taking the separators from any UNA before it.
pub fn Reader.read_first(edit self) -> Segment? {
  // The separators follow from this interchange's own bytes, whatever was read before it.
  claim if succeeds { are_separators_of(@separators, old @rest) }

  // The file can only end here if no part of an interchange is left, not even a UNA.
  claim if succeeds { (result is none) == without_padding(old @rest).is_empty() }

  @separators = usual
  @rest = @rest.trim_start()
  @rest = (@rest.strip_prefix(byte_order_mark) else @rest).trim_start()
  (['U', 'N', 'A'], advice) = unwrapped(@rest, 3) else return @read()

  (separators, rest) = read_advice(advice)
  @separators = separators
  @rest = rest
  @read()
    else fail Problem { message: "segment {@count + 1}: the file ends after a UNA, with no UNB" }
}

// Returns the separators, and the bytes after them.
fn read_advice(advice: [u8]) -> (Separators, [u8]) {
  (first_five, after) = unwrapped(advice, 5)

  // A line break is only the terminator if the next tag comes right after it.
  is_tag_next = after.trim_start().first_items(1).all(byte => byte.is_letter())
  (last, rest) = if is_tag_next and after.first() is some('\r' | '\n') {
    (copy after[..1], after[1..])
  } else {
    unwrapped(after, 1)
  }

  [component, element, decimal_mark, escape, _, segment] = (first_five + last)
    else fail Problem { message: "UNA needs six characters" }

  if Set.of([component, element, escape, segment]).size < 4 {
    fail Problem { message: "UNA gives one character two jobs" }
  }

  // A space in the escape character's place means that there is none.
  separators = Separators {
    component,
    element,
    decimal_mark,
    escape: if escape == ' ' { none } else { escape },
    segment,
  }

  (separators, rest)
}

// Returns the first `count` bytes that aren't line breaks, or all that there are, and the rest.
fn unwrapped(bytes: [u8], count: Size) -> (List<u8>, [u8]) {
  var found = List<u8>()
  for at, byte in bytes {
    if found.size == count { return (found, bytes[at..]) }
    if byte is not '\r' | '\n' { found.push(byte) }
  }

  (found, [])
}

// Returns the next segment, or none at the end of the file.
pub fn Reader.read(edit self) -> Segment? {
  spec start = (old @rest).trim_start()
  claim @separators == old @separators
  claim if succeeds { (result is none) == start.is_empty() }

  // The segment is just what its bytes spell, and all the bytes after it are left to read.
  claim if succeeds and result is some(segment) {
    first = [segment.tag] + segment.tag_parts
    start.ends_with(@rest)
      and spells(start[..start.size - @rest.size], @separators, [first] + segment.elements)
  }

  @rest = @rest.trim_start()
  if @rest.is_empty() { return none }

  @count += 1
  (elements, size) = split_segment(@rest, @separators)
    else fail Problem { message: "segment {@count}: the file ends in the middle of it" }

  @rest = @rest[size..]
  tagged(@count, elements, @separators.decimal_mark)
}

// Returns the first segment's elements and its size in bytes, or none if it has no end.
fn split_segment(bytes: [u8], separators: Separators) -> (List<List<Text>>, Size)? {
  claim if result is some((elements, size)) {
    size <= bytes.size and spells(bytes[..size], separators, elements) and elements.size > 0
  }

  claim if result is none { not tokens(bytes, separators).has(:end_of_segment) }

  var elements = List<List<Text>>(), components = List<Text>(), value = "", is_escaped = false
  for at, byte in bytes {
    invariant is_escaped == escapes_next(bytes[..at], separators)
    invariant tokens(bytes[..at], separators)
      == of_elements(elements) + of_values(components) + of_text(value)
    invariant not tokens(bytes[..at], separators).has(:end_of_segment)

    proof utf8_push(value, byte)

    // Some senders wrap their files at a fixed width, even in the middle of a value.
    if byte is '\r' | '\n' and byte != separators.segment { continue }

    if is_escaped {
      value.push_char(Char(byte))
      is_escaped = false
    } else if separators.escape == byte {
      is_escaped = true
    } else if byte == separators.component {
      components.push(replace(edit value, ""))
    } else if byte == separators.element or byte == separators.segment {
      components.push(replace(edit value, ""))
      elements.push(replace(edit components, []))
      if byte == separators.segment { return (elements, at + 1) }
    } else {
      value.push_char(Char(byte))  // In Latin-1, each byte is the character with that number.
    }
  }

  none
}

fn tagged(position: Int, take elements: List<List<Text>>, decimal_mark: u8?) -> Segment {
  var tag_parts = elements.remove(0)
  tag = tag_parts.remove(0)
  if tag.size != 3 or not tag.bytes.all(byte => byte is 'A'..='Z') {
    fail Problem { message: "segment {position}: it doesn't start with a three-letter tag" }
  }

  Segment { position, tag, tag_parts, elements, decimal_mark }
}

// Says that a file uses the default separators, as `encode` does.
pub const default_advice = "UNA:+.? '\n"

// Returns one segment on a line of its own, in Latin-1. The values can't hold other characters.
pub fn encode(tag: Str, elements: [List<Text>]) -> List<u8> {
  // Whatever a value holds, it can't end its element or its segment.
  claim if is_one_line(tag) and has_no_line_break(elements) {
    spells(result, usual, [[tag]] + elements.map(components => as_sent(components)))
  }

  var out = List<u8>()
  push_escaped(edit out, tag)
  for done, components in elements {
    invariant not escapes_next(out, usual)
    invariant if is_one_line(tag) and has_no_line_break(elements) {
      tokens(out, usual) + [Token.end_of_value, :end_of_element]
        == of_elements([[tag]] + elements[..done].map(sent => as_sent(sent)))
    }

    push_element(edit out, components)
  }

  out.push('\'')
  out.push('\n')
  out
}

// A value has to be Latin-1, and a line break in it couldn't be read back.
pub fn can_encode(value: Str) -> Bool {
  value.char_list().all(char => Int(char) <= 0xff and char is not '\r' | '\n')
}

fn push_element(edit out: List<u8>, components: [Text]) {
  proved require not escapes_next(out, usual)
  claim not escapes_next(out, usual)
  claim if every value in components { is_one_line(value) } {
    tokens(out, usual) + [Token.end_of_value]
      == tokens(old out, usual)
        + [Token.end_of_value, :end_of_element]
        + of_values(as_sent(components))
  }

  out.push('+')
  spec start = tokens(out, usual)
  used = (components.find_last_where(value => not value.is_empty()) else 0) + 1
  sent = components.first_items(used)
  for at, value in sent {
    invariant not escapes_next(out, usual)
    invariant if at == 0 { tokens(out, usual) == start }
    invariant if at > 0 and every each in components { is_one_line(each) } {
      tokens(out, usual) + [Token.end_of_value] == start + of_values(sent[..at])
    }

    if at > 0 { out.push(':') }
    push_escaped(edit out, value)
  }
}

fn push_escaped(edit out: List<u8>, value: Str) {
  proved require not escapes_next(out, usual)
  claim not escapes_next(out, usual)
  claim if is_one_line(value) {
    tokens(out, usual) == tokens(old out, usual) + of_text(value)
  }

  for char in value.chars {
    invariant not escapes_next(out, usual)
    invariant if is_one_line(value) {
      is_one_line(_rest)
        and tokens(out, usual) + of_text(_rest) == tokens(old out, usual) + of_text(value)
    }

    if char is '+' | ':' | '?' | '\'' { out.push('?') }
    out.push(u8(Int(char)))
  }
}
