// What separators and escapes mean, for the claims in segments.stet. Bytes and values are both
// turned into tokens, and the bytes spell the values if their tokens are the same.
part of segments

spec type Token = plain(Int) | end_of_value | end_of_element | end_of_segment

// The value in this place, counting from 0 after the tag, or "" if the sender left it off.
pub spec fn Segment.value(self, element: Int, component: Int) -> Str {
  if @elements.get(element) is some(values) and values.get(component) is some(value) {
    value
  } else {
    ""
  }
}

// Says that the bytes are exactly one segment with these elements, the first of which has the tag.
spec fn spells(bytes: [u8], separators: Separators, elements: [List<Text>]) -> Bool {
  tokens(bytes, separators) == of_elements(elements) + [Token.end_of_segment]
}

// An interchange has the separators of the UNA that it starts with, or else the defaults.
spec fn are_separators_of(separators: Separators, interchange: [u8]) -> Bool {
  if unwrapped(without_padding(interchange), 3) is (['U', 'N', 'A'], advice) {
    read_advice(advice) returns (named, _) and separators == named
  } else {
    separators == usual
  }
}

spec fn without_padding(bytes: [u8]) -> [u8] {
  trimmed = bytes.trim_start()
  (trimmed.strip_prefix(byte_order_mark) else trimmed).trim_start()
}

spec fn of_elements(elements: [List<Text>]) -> [Token] {
  elements.flat_map(values => of_values(values) + [Token.end_of_element])
}

spec fn of_values(values: [Text]) -> [Token] {
  values.flat_map(value => of_text(value) + [Token.end_of_value])
}

spec fn of_text(text: [u8]) -> [Token] { utf8_chars(text).map(char => Token.plain(char)) }

spec fn tokens(bytes: [u8], separators: Separators) -> [Token] {
  last = bytes.last() else return []
  before = bytes[..bytes.size - 1]
  tokens(before, separators) + meaning(last, escapes_next(before, separators), separators)
}

spec fn meaning(byte: u8, is_escaped: Bool, separators: Separators) -> [Token] {
  if is_wrapping(byte, separators) { return [] }
  if is_escaped { return [:plain(byte)] }
  if separators.escape == byte { return [] }
  if byte == separators.component { return [:end_of_value] }
  if byte == separators.segment { return [:end_of_value, :end_of_element, :end_of_segment] }
  if byte == separators.element { return [:end_of_value, :end_of_element] }
  [:plain(byte)]
}

// The bytes end with an odd number of escape characters, not counting line breaks.
spec fn escapes_next(bytes: [u8], separators: Separators) -> Bool {
  last = bytes.last() else return false
  is_escaped = escapes_next(bytes[..bytes.size - 1], separators)
  if is_wrapping(last, separators) {
    is_escaped
  } else {
    separators.escape == last and not is_escaped
  }
}

spec fn is_wrapping(byte: u8, separators: Separators) -> Bool {
  (byte == '\r' or byte == '\n') and byte != separators.segment
}

// Empty components at an element's end are left off, but each element has at least one.
spec fn as_sent(components: [Text]) -> [Text] {
  last = components.find_last_where(value => value != "") else return [""]
  components[..last + 1]
}

spec fn has_no_line_break(elements: [List<Text>]) -> Bool {
  every components in elements {
    every value in components { is_one_line(value) }
  }
}

spec fn is_one_line(text: [u8]) -> Bool {
  every char in utf8_chars(text) { char != '\r' and char != '\n' }
}
