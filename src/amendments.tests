import ./inbox { Inbox }
import ./samples { cancellation_text, order_text, replacement_text }

fn refusal(file: Str) -> Text {
  var inbox = Inbox()
  inbox.add_file(file) catch problem { return problem.message }
  "accepted"
}

test "an ORDERS that amends can't name another order in its header" {
  rff = "RFF+{each("ON", "ACW")}"
  contents = "{rff}:PO1'{rff}:X'LIN+1++GIN'QTY+21:1'{rff}:PO3'"
  sample = each(replacement_text("PO1", contents), cancellation_text("PO1", contents: contents))
  expect refusal(sample.replace(":X", ":PO2"))
    == "segment 8 (RFF): order PO1 can't replace or cancel order PO2"
  expect refusal(sample.replace(":X", "+PO2")) == `segment 8 (RFF): "PO2" is past its last value`
  expect refusal(sample.replace(":X", each("", ":PO1"))) == "accepted"
  expect refusal(order_text("PO1", "{rff}:PO2'")) == "accepted"
}

test "a replacement's lines are read as an original's are" {
  wrong = each("LIN+1+2'", "LIN+1++GIN'QTY+21:1.000'", "LIN+1++GIN'QTY+21:1'".repeat(2))
  as_original = refusal("UNA:+,? '{order_text("PO1", wrong)}")
  expect as_original != "accepted"
  expect refusal("UNA:+,? '{replacement_text("PO1", wrong)}") == as_original
}
