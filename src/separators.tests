// A separator that's out of place is refused, wherever it could change the answer.
import server/scenarios
import ./main { expect_refusal }
import ./samples {
  change_text, crated_order, enveloped, notice_text, order_text, outcome, pallet_order, refusal,
  report_for, short_truck, statement_for,
}
import ./statuses { OrderStatus }

fn marked_message(kind: Str, bgm: Str, day: Int, rest: Str) -> Text {
  heading = "BGM^+{bgm}'DTM^+137:2027010{day}:102'NAD^+BY^+SHOP'NAD^+SU^+DEPOT'"
  skipped = "DTM~+2:20270109:102'NAD~+DP~+DOCK'RFF~+CT:7'FTX~+AAI~'"
  var text = enveloped(kind, heading + skipped + rest)
  for tag in ["UNB", "UNH", "UNT", "UNZ"] { text = text.replace(tag, "{tag}^") }
  text
}

// A batch with every kind of message. A ^ follows each value that's read and has no parts, and a ~
// some that needn't be sound.
const marked = [
  marked_message(
    "ORDERS",
    "220+PO1^+9^",
    1,
    "RFF~+ON:PO2'LIN^+1^+^+COLA'PIA~+4~+GIN'QTY^+21:600'QTY~+59:6'LIN+2++GIN'QTY+21:9'UNS~+S'",
  ),
  marked_message("ORDERS", "220+PO2^+5^", 2, "RFF^+ON:PO2'RFF^+ACW:PO2'LIN^+1^+^+GIN'QTY^+21:90'"),
  marked_message("ORDERS", "220+PO3^+1^", 2, "RFF^+ON:PO3'LIN~+1~+~+COLA'QTY~+21:60'"),
  marked_message(
    "ORDCHG",
    "230+CH1^+4^",
    3,
    "RFF^+ON:PO1'LIN^+1^+3^+COLA'QTY^+21:500'RFF^+ON:PO1:1'LIN^+2^+2^+GIN'QTY~+21:9'RFF^+LI:2'"
      + "LIN^+3^+1^+GIN'QTY^+21:8'LIN^+4~+4^'RFF~+ON:PO2'",
  ),
  marked_message(
    "DESADV",
    "351+DN1^+9^",
    4,
    "RFF^+ACW:DN1'RFF~+AAK:DN0'RFF~+ON:PO1'CPS~+1~'PAC~+2~'LIN~+1~+~+GIN'PIA~+4~+COLA'QTY~+52:6'",
  ),
  marked_message(
    "DESADV",
    "351+DN2^+5^",
    5,
    "RFF^+ACW:DN1'RFF~+AAK:DN0'RFF^+ON:PO2'CPS^+1^+^'RFF^+ON:PO1'PAC^+2^'QTY~+12:1'"
      + "CPS^+2^+1^'PAC^+5^'LIN^+1^+^+GIN'PIA^+4^+COLA'PIA~+1~+X'QTY^+52:6'"
      + "CPS+3'PAC~+7~'LIN+2++GIN'QTY^+12:5'QTY~+52:1'RFF^+LI:1'",
  ),
  marked_message("DESADV", "351+DN4^+1^", 5, "RFF^+AAK:DN3'CPS~+1~'LIN~+1~+~+GIN'QTY~+12:6'"),
].join("")

fn unmarked(text: Str) -> Text { text.replace("^", "").replace("~", "") }

const sound = unmarked(marked)

test "a second part is refused just where a value with no parts is read, by any separator" {
  (separator, parts) = (each(":", "*"), each(":9", "::9", "::"))
  expected = report_for([sound])
  for at, mark in marked.bytes {
    if mark is not '^' | '~' { continue }

    file = unmarked("{marked[..at]}{parts}{marked[at..]}").replace("UNB", "UNA:+.? 'UNB")
    answer = outcome([file.replace(":", separator)])
    if mark == '^' and parts != "::" {
      tag = (marked[..at].cut_last('\'').1 else marked)[..3]
      expect answer.ends_with("({tag}): \"9\" is out of place, after a value that has no parts")
    } else {
      expect answer == expected
    }
  }
}

test "a colon in a plus's place is refused, and its segment is named" with scenarios {
  packed = "CPS+1'RFF+ON:PO2'PAC+2'CPS+2:1'PAC+5'LIN+1++COLA:EN'QTY+52:6'"
  (text, place, value) = each(
    (short_truck + short_truck.replace("DN1+9", "DN1:1"), "more: segment 16 (BGM)", "1"),
    (crated_order.replace("PO1+9", "PO1:1"), "more: segment 3 (BGM)", "1"),
    (notice_text("DN1", packed), "notice DN1: segment 10 (CPS)", "1"),
    (notice_text("DN1", "RFF:ON:PO2'LIN+1++COLA'QTY+12:60'"), "notice DN1: segment 7 (RFF)", "ON"),
    (notice_text("DN2", "RFF:ACW:DN1'", "5") + short_truck, "more: segment 7 (RFF)", "ACW"),
    (short_truck.replace("PIA+4", "PIA:4"), "notice DN1: segment 10 (PIA)", "4"),
  )
  expect_refusal(text, "{place}: \"{value}\" is out of place, after a value that has no parts")
}

test "a colon in a plus's place never changes the answer, unless it spells another BGM" {
  expected = report_for([sound])
  for at, byte in sound.bytes {
    // BGM+351:DN2+5 is a sound original, with the number 5.
    if byte != '+' or sound[..at].last_bytes(7).starts_with("BGM+") { continue }

    answer = report_for(["{sound[..at]}:{sound[at + 1..]}"]) catch _ { continue }
    expect answer == expected
  }
}

test "a qualifier that has slipped into its second part is refused" {
  expect outcome([sound.replace("PIA+4", "PIA+:4")]).contains(`(PIA): "4" is out of place`)
  expect outcome([sound.replace("NAD+BY", "NAD+:BY")]).contains(`(NAD): "BY" is out of place`)
}

test "a colon is text if it's escaped, or isn't a separator" {
  file = each(
    sound.replace("DN2", "DN?:2"),
    sound.replace("UNB", "UNA:+.? 'UNB").replace(":", "*").replace("DN2", "DN:2"),
  )
  expect outcome([file]) == outcome([sound]).replace("DN2", "DN:2")
}

test "a unit or a reference that runs past its place is refused" {
  expect refusal([pallet_order.replace("2:CS", each("2+CS", "2::CS"))])
    == `segment 8 (QTY): "CS" is past its last value`
  expect refusal([pallet_order, notice_text("DN1", "LIN+1++GIN'QTY+12:5'RFF+ON:PO1+2'")])
    == `notice DN1: segment 9 (RFF): "2" is past its last value`
}

test "a line number after a plus stops the run" with scenarios {
  expect_refusal(
    notice_text("DN1", "LIN+1++COLA:EN'QTY+12:60'RFF+ON:PO1+1'"),
    `notice DN1: segment 9 (RFF): "1" is past its last value`,
  )
}

fn is_refused_or(expected: List<OrderStatus>, file: Text) -> Bool {
  (statement_for([file]).orders == expected) catch _ { true }
}

test "a stray separator in a quantity or a reference never changes the answer" {
  original = notice_text("DN1", "LIN+1++GIN'QTY+12:1'")
  contents = "RFF+{each("ACW", "AAK")}:DN1'RFF+ON:PO1'CPS+1'PAC+2'"
    + "LIN+1++COLA'QTY+52:10:CS'RFF+LI:02'LIN+2++GIN'QTY+12:11:CS'RFF+ON:PO1:1'"
  file = pallet_order + original + notice_text("DN2", contents, "5")
  expected = statement_for([file]).orders

  var start = 0
  for segment in file.split('\'') {
    if segment[..min(3, segment.size)] is "QTY" | "RFF" {
      for at in start + segment.find_or_end(':')..start + segment.size {
        // A + is added, or takes the place of a colon.
        for rest in [file[at..], file[at..].trim_prefix(":")] {
          expect is_refused_or(expected, "{file[..at]}+{rest}")
        }
      }
    }

    start += segment.size + 1
  }
}

// Each has two mistakes, and the words for the one that's reported.
const double_mistakes: List<(Text, Text)> = [
  (order_text("PO1", "LIN+1:9+2'"), "marked as deleted"),
  (order_text("PO1", "LIN+1++GIN'QTY+21:1.000+CS'"), "could mean thousands"),
  (order_text("PO1", "LIN+1++GIN'QTY+21:1+CS'QTY+21:1'"), "is given twice"),
  (change_text("CH1", "LIN+1:8+2:9'"), `"9" is out of place`),
  (notice_text("DN1", "LIN+1++GIN'QTY+12:1'PIA+4:9+COLA'PIA+4+COLA'"), `"9" is out of place`),
  (notice_text("DN1", "LIN+1++GIN'QTY+52:1.000'"), "could mean thousands"),
  (notice_text("DN1", "LIN+1++GIN'QTY+52:1+CS'"), "needs a PAC"),
  (notice_text("DN1", "RFF+ON'RFF+LI+1'"), "is past its last value"),
  (notice_text("DN2", "RFF+ACW+DN1'RFF+ACW:DN1'", "5"), "is given twice"),
]

test "of two mistakes in one place, it's always the same one that's reported" {
  (message, words) = each(double_mistakes)
  expect refusal(["UNA:+,? '{message}"]).contains(words)
}
