import server/scenarios
import ./main { expect_refusal }
import ./samples { short_truck }
import ./segments { Bgm }

const opening = "UNB+UNOC:3+SHOP:14+DEPOT+270104:0900+7'"
const order = "UNH+1+ORDERS'BGM+220+PO1'UNT+3+1'"

fn messages_in(file: Str) -> List<Message> {
  var messages = List<Message>()
  each_message(file, message => messages.push(message))
  messages
}

fn refusal(file: Str) -> Text {
  _ = messages_in(file) catch problem { return problem.message }
  "accepted"
}

test "a file may hold several interchanges, of several messages" {
  messages = messages_in("{opening}{order}UNH+2+DESADV'UNT+2+2'UNZ+2+7'{opening}{order}UNZ+1+7'")
  expect messages.map(message => Unh(message.header).message_type) == ["ORDERS", "DESADV", "ORDERS"]
  expect messages.map(message => message.body.size) == [1, 0, 1]
  expect messages[0].route == Route {
    sender: Address { id: "SHOP", qualifier: "14" },
    recipient: Address { id: "DEPOT", qualifier: "" },
  }
}

test "each interchange may have a UNA, which holds for it alone" {
  plain = "{opening}{order}UNZ+1+7'"
  starred = plain.replace("+", "*")
  expect messages_in("{plain}\nUNA:*.? '{starred}{plain}\n\u{feff}UNA:+.? '{plain}")
      .map(message => Bgm(message.body[0]).number)
    == ["PO1", "PO1", "PO1", "PO1"]
  expect refusal("UNA:*.? '{starred}{starred}")
    == "segment 6: it doesn't start with a three-letter tag"
  expect refusal("{opening}UNA:+.? '") == "segment 2 (UNA): expected UNH or UNZ"
}

test "a file that's wrapped at a fixed width may have a break in a UNA" {
  plain = "{opening}{order}UNZ+1+7'"
  advice = each("UN\nA:+.? '", "UNA:+\r\n.? '", "UNA:+.? \r\n'")
  expect messages_in("{plain}{advice}{plain}").size == 2
}

test "a file that's cut anywhere is refused, alone or joined to others" {
  plain = "{opening}{order}UNZ+1+7'"
  whole = each(plain, "UNA:+.? '\r\n{plain}", "UNA:+.? '{plain}".replace("'", "\n"))
  expect refusal(whole) == "accepted" and refusal(plain + whole + plain) == "accepted"
  expect refusal("") != "accepted"

  (before, after) = (each("", plain, whole), each("", "UNA:+.? '{plain}"))
  for size in 1..whole.size {
    expect refusal("{before}{whole[..size]}{after}") != "accepted"
  }
}

test "joined files are refused if the last is cut just after its UNA" with scenarios {
  expect_refusal(
    "{short_truck}\nUNA:+.? '\n",
    "more: segment 14: the file ends after a UNA, with no UNB",
  )
}

test "a UNA inside a message is refused, even if the UNT counts it" {
  expect refusal("{opening}UNH+1+ORDERS'UNA:+.? 'UNT+3+1'UNZ+1+7'")
    == "segment 3 (UNA): expected UNT first"
}

test "a lost segment or message is noticed" {
  expect refusal("{opening}UNH+1+ORDERS'UNT+3+1'UNZ+1+7'")
    == `segment 3 (UNT): its count is "3", but should be 2`
  expect refusal("{opening}{order}UNZ+2+7'") == `segment 5 (UNZ): its count is "2", but should be 1`
  expect refusal("{opening}UNH+1+ORDERS'{order}") == "segment 3 (UNH): expected UNT first"
  expect refusal("{opening}UNH+1+ORDERS'{opening}") == "segment 3 (UNB): expected UNT first"
  expect refusal("{opening}UNH+1+ORDERS'UNZ+1+7'") == "segment 3 (UNZ): expected UNT first"
  expect refusal("{opening}BGM+220'") == "segment 2 (BGM): expected UNH or UNZ"
}

test "a trailer has to repeat its header's reference" {
  expect refusal("{opening}UNH+1+ORDERS'UNT+2+9'")
    == `segment 3 (UNT): its reference is "9", but should be "1"`
  expect refusal("{opening}UNZ+0+8'") == `segment 2 (UNZ): its reference is "8", but should be "7"`
}

test "an interchange needs a header that can be answered" {
  expect refusal(opening.replace("UNOC", each("UNOA", "UNOB")) + "UNZ+0+7'") == "accepted"
  expect refusal(order) == "segment 1 (UNH): expected UNB"
  expect refusal(opening.replace("UNOC", "UNOW"))
    == "segment 1 (UNB): the character set must be UNOA, UNOB or UNOC"
  expect refusal(opening.replace(each("SHOP", "DEPOT", "+7"), ""))
    == "segment 1 (UNB): it needs a sender, a recipient and a reference"
}

test "only the UNB's test flag marks a test, whatever the interchange holds and wherever it is" {
  // The password, the application, the priority, the receipt, the agreement and the test flag.
  (place, value) = (each(1..=6), each("", "0", "1"))
  header = opening.replace("'", "{"+".repeat(place)}{value}'")
  contents = each("UNZ+0+7'", "{order}UNZ+1+7'", "UNH+1+DESADV'UNT+2+1'UNZ+1+7'")
  real = "{opening}{order}UNZ+1+7'"
  answer = refusal("{each("", real)}{header}{contents}{each("", real)}")
  if place == 6 and value == "1" {
    expect answer.ends_with("(UNB): the interchange is marked as a test")
  } else {
    expect answer == "accepted"
  }
}

test "a test interchange is refused, and its file is named" with scenarios {
  expect_refusal(
    short_truck.replace("0900+1'", "0900+1++++++1'"),
    "more: segment 1 (UNB): the interchange is marked as a test",
  )
}
