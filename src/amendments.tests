import server/scenarios
import ./main { expect_refusal }
import ./samples { cancellation_text, change_text, order_text, reading_refusal, replacement_text }

test "a replacement with a new number is refused" with scenarios {
  expect_refusal(
    replacement_text("PO2", "RFF+ON:PO1'LIN+1++COLA:EN'QTY+21:60'"),
    "more: segment 7 (RFF): order PO2 can't replace or cancel order PO1",
  )
}

test "an ORDERS that amends can't name another order in its header" {
  rff = "RFF+{each("ON", "ACW")}"
  contents = "{rff}:PO1'{rff}:X'LIN+1++GIN'QTY+21:1'{rff}:PO3'"
  sample = each(replacement_text("PO1", contents), cancellation_text("PO1", contents: contents))
  expect reading_refusal(sample.replace(":X", ":PO2"))
    == "segment 8 (RFF): order PO1 can't replace or cancel order PO2"
  expect reading_refusal(sample.replace(":X", "+PO2"))
    == `segment 8 (RFF): "PO2" is past its last value`
  expect reading_refusal(sample.replace(":X", each("", ":PO1"))) == "accepted"
  expect reading_refusal(order_text("PO1", "{rff}:PO2'")) == "accepted"
}

test "a replacement's lines are read as an original's are" {
  wrong = each("LIN+1+2'", "LIN+1++GIN'QTY+21:1.000'", "LIN+1++GIN'QTY+21:1'".repeat(2))
  as_original = reading_refusal("UNA:+,? '{order_text("PO1", wrong)}")
  expect as_original != "accepted"
  expect reading_refusal("UNA:+,? '{replacement_text("PO1", wrong)}") == as_original
}

const change = change_text("CH1", "LIN+1+3+COLA'QTY+21:10:CS'LIN+2+2'LIN+3+4'LIN+4+1+GIN'QTY+21:5'")

fn change_refusal(from: Str, to: Str) -> Text {
  reading_refusal("UNA:+,? '" + change.replace(from, to))
}

test "a change has function 4, 9 or none, and names one order in its header" {
  expect change_refusal("CH1+4", each("CH1+4", "CH1+9", "CH1")) == "accepted"
  expect change_refusal("CH1+4", each("CH1+1", "CH1+5"))
    == "segment 3 (BGM): a change's function must be 4 (change) or 9 (original)"
  expect reading_refusal(change.replace("RFF+ON", "RFF+ACW").replace("LIN+3+4", "RFF+ON:PO1"))
    == "segment 3 (BGM): it needs RFF+ON"
  expect reading_refusal(change_text("CH1", "RFF+ON:PO2'"))
    == "segment 8 (RFF): RFF+ON is given twice"
  expect change_refusal(":PO1", "") == "segment 5 (RFF): it needs an order number"
  expect change_refusal(":PO1", ":PO+1") == `segment 5 (RFF): "1" is past its last value`
}

test "a change with a wrong line is refused" {
  expect change_refusal("LIN+2+2", each("LIN+2", "LIN+2+5", "LIN+2+02"))
    == "segment 10 (LIN): its action must be 1 (add), 2 (delete), 3 (restate) or 4 (no change)"
  expect change_refusal("LIN+2", "LIN+01") == "segment 10 (LIN): the change already acts on line 1"
  expect change_refusal("LIN+4", "LIN+2") == "segment 12 (LIN): the change already acts on line 2"
  expect change_refusal("LIN+2", "LIN+")
    == "segment 10 (LIN): the line number must be a whole number"
  expect change_refusal("LIN+2+2", "LIN+2+2++1:1") == "segment 10 (LIN): sub-lines aren't supported"
  expect change_refusal("COLA", "") == "segment 8 (LIN): it needs a product code"
  expect change_refusal("21:5", "12:5") == "segment 12 (LIN): it needs QTY+21"
  expect change_refusal("21:5", "21:5.000")
    .starts_with(`change CH1: segment 13 (QTY): "5.000" could`)
}

test "neither a deletion's quantity nor an unchanged line is read" {
  expect change_refusal("LIN+3+4", each("QTY+21:-1:LTR", "LIN+1+4", "LIN+x+4+RUM+1")) == "accepted"
}

// Each says whether it can be read, and names nothing but line 1 of PO1.
const rffs: List<(Text, Bool)> = [
  ("", true),
  ("RFF+ON:PO1'", true),
  ("RFF+ON:PO1:1'", true),
  ("RFF+LI:01'", true),
  ("RFF+LI::1'", true),
  ("RFF+LI:PO1:1'", true),
  ("RFF+CT:PO2:2'", true),
  ("RFF+ON:PO2'", false),
  ("RFF+ON:PO2:1'", false),
  ("RFF+ON:PO1:2'", false),
  ("RFF+LI:2'", false),
  ("RFF+LI:2:1'", false),
  ("RFF+LI:PO2:1'", false),
  ("RFF+ON'", false),
  ("RFF+ON:PO1+2'", false),
]

test "a LIN only acts if each reference under it agrees with it" {
  (action, first, second) = (each(1..=4), each(rffs), each(rffs))
  answer =
    reading_refusal(change_text("CH1", "LIN+1+{action}+COLA'{first.0}QTY+21:5'{second.0}LIN+2+2'"))
  expect (answer == "accepted") == (action == 4 or (first.1 and second.1))
}

test "a change whose RFF names another line than its LIN is refused" with scenarios {
  expect_refusal(
    change_text("CH1", "LIN+1+3+GIN:EN'QTY+21:12'RFF+ON:PO1:2'"),
    "more: segment 8 (LIN): it's for line 1 of order PO1, but an RFF under it names another",
  )
}
