import ./samples { notice_text, order_text, owed, refusal }

fn read_all(file: [u8]) -> List<Segment> {
  var reader = Reader.new(file), segments = List<Segment>()
  segments.push(reader.read_first() else return [])
  while reader.read() is some(segment) { segments.push(segment) }
  segments
}

fn elements_of(file: [u8]) -> List<List<Text>> { read_all(file)[0].elements }

fn syntax_refusal(file: [u8]) -> Text {
  _ = read_all(file) catch problem { return problem.message }
  "accepted"
}

test "a segment has a tag, elements and components" {
  expect read_all("LIN+1++789:EN'\r\n  UNS'\n") == [
    Segment { position: 1, tag: "LIN", elements: [["1"], [""], ["789", "EN"]] },
    Segment { position: 2, tag: "UNS", elements: [] },
  ]
}

test "a value that's left off is empty" {
  segment = read_all("QTY+12:5'")[0]
  expect segment.composite(0, 1) == "5"
    and segment.composite(0, 2) == ""
    and segment.composite(1, 0) == ""
}

test "the escape character makes the next one plain" {
  expect elements_of("FTX+d?'agua?+gas?:1??+x??'") == [["d'agua+gas:1?"], ["x?"]]
}

test "UNA chooses other separators" {
  expect elements_of("UNA|*,! ~FTX*a+b|c'*!~~") == [["a+b", "c'"], ["~"]]
  expect elements_of("UNA:+.  'FTX+why? not'") == [["why? not"]]
  expect read_all("UNA:+.? \nFTX+a\r\nFTX+b\r\n").map(segment => segment.elements)
    == [[["a"]], [["b"]]]
}

test "an interchange with no UNA doesn't take the escape character of the one before it" {
  first = "UNA:+.! '" + order_text("PO?1", "LIN+1++COLA'QTY+21:100'")
  second = notice_text("DN1", "RFF+ON:PO??1'LIN+1++COLA'QTY+12:60'")
  expect owed([first + second]) == [40]
}

test "a line break inside a segment is dropped, even after an escape" {
  expect elements_of("FTX+ab\r\nc?\n+d'") == [["abc+d"]]
}

test "an escaped line break is refused in an order's number, but not in a remark" {
  by_lines = "UNA:+.? \n" + order_text("PO1", "FTX+AAI+++Dock 2'").replace("'", "\n")
  expect refusal([by_lines.replace("Dock ", "Dock?\n")]) == "accepted"
  expect refusal([by_lines.replace("PO1", "PO?\n1")])
    == "segment 3 (BGM): a value has a line break in it"
}

test "bytes are Latin-1, and a byte-order mark is skipped" {
  expect elements_of(concat(["\u{feff}FTX+guaran", [0xe1], "'"])) == [["guaraná"]]
}

test "broken syntax is refused" {
  expect syntax_refusal("UNS'QTY+12:5") == "segment 2: the file ends in the middle of it"
  expect syntax_refusal("QTY+12:5?'") == "segment 1: the file ends in the middle of it"
  expect syntax_refusal(each("'", "qty+1'", "QTYS+1'"))
    == "segment 1: it doesn't start with a three-letter tag"
  expect syntax_refusal("UNA:+.") == "UNA needs six characters"
  expect syntax_refusal(each("UNA::.? '", "UNA:+.+ '", "UNA:+.? ?"))
    == "UNA gives one character two jobs"
}

test "a segment is written with escapes, and without empty components at an element's end" {
  expect encode("NAD", [["BY"], [], ["d'á+:?", "", "9"], ["x", "", ""]])
    == concat(["NAD+BY++d?'", [0xe1], "?+?:??::9+x'\n"])
}

test "any value that's written reads back the same" (first: List<u8>, second: List<u8>) {
  values =
    [first, second].map(bytes => Text.from_latin1(bytes.filter(byte => byte is not '\r' | '\n')))
  [segment] =
    read_all(concat([default_advice, encode("FTX", [values, values])])) else panic("one segment")
  expect [segment.composite(each(0, 1), 0), segment.composite(1, 1)]
    == [values[0][..], values[1][..]]
}
