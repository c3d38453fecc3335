import ./notices { goods, notice_refusal, notice_with }

test "the innermost reference wins" {
  contents = "RFF+ON:A'RFF+ON:B'RFF+ON:A'{goods}"
    + "CPS+1'RFF+ON:C'CPS+2+1'{goods}{goods}RFF+ON:D:07'{goods}RFF+LI:2'{goods}RFF+ON:E'RFF+LI::3'"
    + "CPS+3'{goods}"
  expect notice_with(contents).lines().map(line => line.reference) == [
    :orders(["A", "B"]),
    :orders(["C"]),
    :line("D", 7),
    :line("C", 2),
    :line("E", 3),
    :orders(["A", "B"]),
  ]
  expect notice_with(goods).lines()[0].reference == :unnamed
}

test "an unclear reference is refused" {
  expect notice_refusal("{goods}RFF+ON:A:1'RFF+ON:A:2'")
    == "segment 10 (RFF): only one order line can be named"
  expect notice_refusal("{goods}RFF+ON:A:1'RFF+ON:B'")
    == "segment 9 (RFF): a line number needs exactly one order"
  expect notice_refusal("{goods}RFF+LI:1'")
    == "segment 9 (RFF): a line number needs exactly one order"
  expect notice_refusal("{goods}RFF+ON'") == "segment 9 (RFF): it needs an order number"
}

test "an RFF+LI with two values is only read if they agree" {
  first = each("1", "B")
  expect notice_refusal("RFF+ON:A'{goods}RFF+LI:{first}:2'")
    == "segment 10 (RFF): it names line 2 of order A, but also \"{first}\""
  expect notice_with("RFF+ON:A'{goods}RFF+LI:{each("02:2", "A:2")}'").lines()[0].reference
    == :line("A", 2)
}

test "an RFF+ON and an RFF+LI may name the same line" {
  expect notice_with("{goods}RFF+ON:PO1:1'RFF+LI:1'").lines()[0].reference == :line("PO1", 1)
}

// Each has the order and the line that it names.
const rffs: List<(Text, Text?, Int?)> = [
  ("RFF+ON:A'", "A", none),
  ("RFF+ON:A:1'", "A", 1),
  ("RFF+ON:A:2'", "A", 2),
  ("RFF+ON:B'", "B", none),
  ("RFF+ON:B:1'", "B", 1),
  ("RFF+LI:01'", none, 1),
  ("RFF+LI:2'", none, 2),
  ("RFF+LI::1'", none, 1),
  ("RFF+LI:A:1'", "A", 1),
]

test "references to a line are accepted just when they agree, in any order and at any level" {
  var chosen: List<(Text, Text?, Int?)> = [each(rffs), each(rffs)]
  chosen.insert(each(0..=2), rffs[each(0, 1)])
  orders = Set.of(chosen.filter_map(one => one.1))
  lines = Set.of(chosen.filter_map(one => one.2)).keys()
  if lines.is_empty() { return }

  text = chosen.map(one => one.0).join("")
  for contents in ["{goods}{text}", "CPS+1'{text}{goods}", "{text}{goods}"] {
    if orders.size == 1 and lines.size == 1 {
      expect notice_with(contents).lines()[0].reference == :line("A", lines[0])
    } else {
      expect notice_refusal(contents).contains("(RFF)")
    }
  }
}
