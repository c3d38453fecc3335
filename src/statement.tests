import random
import ./samples {
  cancellation_text, change_text, enveloped, notice_text, order_text, product_table, refusal,
  replacement_text, report_for, statement_for, table_with_cases,
}
import ./statuses { Delivery }

const order = order_text("PO1", "LIN+2++GIN'QTY+21:2:CS'LIN+1++COLA'QTY+21:1:PF'")

fn owed(files: [Text]) -> List<Int> {
  statement_for(files).orders.flat_map(status => status.lines.map(line => Int(line.owed)))
}

test "cases and bottles on two trucks are set against a pallet" {
  first = notice_text("DN1", "RFF+ON:PO1'LIN+1++COLA'QTY+12:50:CS'")
  second = notice_text("DN2", "LIN+1++COLA'QTY+12:100'LIN+2++GIN'QTY+12:20'RFF+ON:PO1:1'")
  line = statement_for([second, order, first]).orders[0].lines[0]
  expect (line.ordered, line.delivered(), line.substituted(), line.owed) == (480, 420, 20, 60)
  expect line.deliveries.map(delivery => (delivery.notice, delivery.bottles))
    == [("DN2", 20), ("DN1", 300), ("DN2", 100)]
}

test "nothing on a replaced notice counts, not even a line that the replacement leaves out" {
  original = notice_text("DN1", "LIN+1++COLA'QTY+12:400'LIN+2++GIN'QTY+12:24'LIN+3++TYPO'QTY+12:1'")
  expect owed([order, original, notice_text("DN1", "LIN+1++COLA'QTY+12:80'", "5")]) == [400, 24]
  expect owed([order, original, notice_text("DN1", "LIN+1++COLA'QTY+12:80'", "1")]) == [480, 24]
}

test "a mistake in a notice's contents only matters while the notice counts" {
  wrong = notice_text("DN1", "LIN+1++COLA'QTY+12:160:LTR'")
  expect refusal([order, wrong]) == `notice DN1: segment 8 (QTY): unknown unit "LTR"`
  expect owed([order, wrong, notice_text("DN1", "LIN+1++COLA'QTY+12:80'", "5")]) == [400, 24]
  expect owed([order, wrong, notice_text("DN1", "LIN+1++COLA'", "1")]) == [480, 24]
}

test "a file that's given twice counts once" {
  notice = notice_text("DN1", "LIN+1++GIN'QTY+12:10'")
  expect owed([order, notice, order, notice]) == [480, 14]
}

test "a cancellation may be sent twice, even if its lines can't be read" {
  cancellation = notice_text("DN1", "LIN+1++GIN'", "1")
  original = notice_text("DN1", "LIN+1++GIN'QTY+12:10'")
  expect owed([order, original, cancellation + cancellation]) == [480, 24]
}

test "goods that name no order fill the oldest one" {
  older = order_text("PO9", "LIN+1++GIN'QTY+21:4'", "20270102")
  expect owed([order, older, notice_text("DN1", "LIN+1++GIN'QTY+12:10'")]) == [0, 480, 18]
}

test "the earlier truck gets the line" {
  late = notice_text("DN1", "LIN+1++GIN'QTY+12:24'", at: "202701060800")
  early = notice_text("DN2", "LIN+1++GIN'QTY+12:24'")
  expect statement_for([order, late, early]).orders[0].lines[1].deliveries
    == [Delivery { notice: "DN2", bottles: 24, substitute: none }]
}

test "two suppliers' trucks that tie are taken in the same order, whichever file is first" {
  ours = notice_text("DN1", "LIN+1++GIN'QTY+12:20'")
  theirs = notice_text("DN1", "LIN+1++GIN'QTY+12:10'").replace("SU+DEPOT", "SU+OTHER")
  line = statement_for(each([order, ours, theirs], [theirs, ours, order])).orders[0].lines[1]
  expect line.deliveries.map(delivery => delivery.bottles) == [20, 4]
}

fn first_date(files: [Text]) -> Text {
  statement = statement_for(files)
  "{statement.as_of(statement.orders[0])}"
}

test "a response is dated by its buyer's latest message, whichever file it's in" {
  late = notice_text("DN1", "", at: "202701061234")
  expect first_date([late, order, notice_text("DN2", "")]) == "2027-01-06T12:34:00.000Z"
  expect first_date([order_text("PO2", "", "20270109"), order, late]) == "2027-01-09T00:00:00.000Z"
  expect first_date([order, late, notice_text("DN1", "", "5")]) == "2027-01-06T12:34:00.000Z"
  expect first_date([order, notice_text("DN1", "", "1", "20270107")]) == "2027-01-07T00:00:00.000Z"
}

test "an amendment dates all of its own buyer's responses, whether or not it's applied" {
  (number, at) = (each("PO1", "PO2"), "202701081015")
  amendment = each(
    replacement_text(number, "", at),
    cancellation_text(number, at),
    change_text("CH1", "LIN+1+2'", at, number),
  )
  expect first_date([order, amendment]) == "2027-01-08T10:15:00.000Z"
  expect first_date([order, amendment.replace("SHOP", "BAR")]) == "2027-01-04T00:00:00.000Z"
}

test "two buyers may use the same order number" {
  notice = notice_text("DN1", "LIN+1++GIN'QTY+12:10'RFF+ON:PO1:2'")
  expect owed([order, order.replace("SHOP", "BAR"), notice]) == [480, 24, 480, 14]
}

test "crates are neither delivered nor owed" {
  with_crates = order_text("PO1", "LIN+1++COLA'QTY+21:6'LIN+2++CRATE'QTY+21:1'")
  notice = notice_text("DN1", "LIN+1++CRATE'QTY+12:9'RFF+ON:PO1:{each(1, 2)}'")
  lines = statement_for([with_crates, notice]).orders[0].lines
  expect lines.map(line => (line.delivered(), line.owed)) == [(0, 6), (0, 0)]
}

test "what can't be reconciled is refused, with its place" {
  expect refusal([order.replace("GIN", "RUM")])
    == "order PO1, line 2: product RUM isn't in the product table"
  expect refusal([notice_text("DN1", "LIN+7++COLA'QTY+12:0.5'")])
    == "notice DN1, line 7: the quantity isn't a whole number of bottles or crates"
  expect refusal([
    order,
    each(order.replace("2:CS", "3:CS"), order.replace("20270104", "20270105")),
  ]) == "segment 3 (BGM): there's already a different order PO1"
  expect refusal([enveloped("INVOIC", "")])
    == "segment 2 (UNH): the message must be an ORDERS, an ORDCHG or a DESADV"
}

test "a unit or a reference that runs past its place is refused" {
  expect refusal([order.replace("2:CS", each("2+CS", "2::CS"))])
    == `segment 8 (QTY): "CS" is past its last value`
  expect refusal([order, notice_text("DN1", "LIN+1++GIN'QTY+12:5'RFF+ON:PO1+2'")])
    == `notice DN1: segment 9 (RFF): "2" is past its last value`
}

fn is_refused_or(expected: List<OrderStatus>, file: Text) -> Bool {
  (statement_for([file]).orders == expected) catch _ { true }
}

test "a stray separator in a quantity or a reference never changes the answer" {
  original = notice_text("DN1", "LIN+1++GIN'QTY+12:1'")
  contents = "RFF+{each("ACW", "AAK")}:DN1'RFF+ON:PO1'CPS+1'PAC+2'"
    + "LIN+1++COLA'QTY+52:10:CS'RFF+LI:02'LIN+2++GIN'QTY+12:11:CS'RFF+ON:PO1:1'"
  file = order + original + notice_text("DN2", contents, "5")
  expected = statement_for([file]).orders

  var start = 0
  for segment in file.split('\'') {
    if segment[..min(3, segment.size)] is "QTY" | "RFF" {
      for at in start + segment.find_or_end(':')..start + segment.size {
        // A + is added, or takes the place of a colon.
        for rest in [file[at..], file[at..].trim_prefix(":")] {
          expect is_refused_or(expected, "{file[..at]}+{rest}")
        }
      }
    }

    start += segment.size + 1
  }
}

test "an escaped line break is refused in an order's number, but not in a remark" {
  by_lines = "UNA:+.? \n" + order_text("PO1", "FTX+AAI+++Dock 2'").replace("'", "\n")
  expect refusal([by_lines.replace("Dock ", "Dock?\n")]) == "accepted"
  expect refusal([by_lines.replace("PO1", "PO?\n1")])
    == "segment 3 (BGM): a value has a line break in it"
}

test "goods can't stand in for an unknown product, on a notice that counts" {
  wrong = notice_text("DN1", "LIN+7++GIN'PIA+4+COAL'QTY+12:12'")
  expect refusal([order, wrong]) == "notice DN1, line 7: product COAL isn't in the product table"
  expect owed([order, wrong, notice_text("DN1", "LIN+1++COLA'QTY+12:80'", "5")]) == [400, 24]
}

test "a mistake in a notice that's sent twice is named, and isn't called a conflict" {
  wrong = notice_text("DN1", "LIN+1++COLA'QTY+12:160:LTR'", each("9", "5"))
  expect refusal([order, wrong + wrong]) == `notice DN1: segment 8 (QTY): unknown unit "LTR"`
}

test "an amount per pack may be padded with zeros" {
  padded = notice_text("DN1", "CPS+1'PAC+4'LIN+1++COLA'QTY+52:2.50000000000000:CS'")
  expect owed([order, padded]) == [420, 24]
}

test "an interchange with no UNA doesn't take the escape character of the one before it" {
  first = "UNA:+.! '" + order_text("PO?1", "LIN+1++COLA'QTY+21:100'")
  second = notice_text("DN1", "RFF+ON:PO??1'LIN+1++COLA'QTY+12:60'")
  expect owed([first + second]) == [40]
}

test "an amount keeps its value, unless its UNA lets its mark be a thousands separator" {
  (named, mark, decimals) = (each("", ".", ",", " "), each(".", ","), each(0..=4))
  advice = if named == "" { "" } else { "UNA:+{named}? '" }
  amount = "12{mark}{"0".repeat(decimals)}"
  (message, total_owed) = each(
    (order_text("PO2", "LIN+1++COLA'QTY+21:{amount}'"), 516),
    (notice_text("DN1", "LIN+1++COLA'QTY+12:{amount}:CS'"), 432),
    (notice_text("DN1", "CPS+1'PAC+2'LIN+1++COLA'QTY+52:{amount}'"), 480),
  )

  file = "UNA:+,? '{order}{advice}{message}"
  if named != "" and named != mark and decimals == 3 {
    expect refusal([file]).contains("\"{amount}\" could mean thousands")
  } else {
    expect owed([file]).sum() == total_owed
  }
}

test "a doubtful amount doesn't matter if it's skipped, or its notice is replaced" {
  wrong = notice_text("DN1", "LIN+1++COLA'QTY+12:1.000'")
  mended = notice_text("DN1", "LIN+1++COLA'QTY+12:80'QTY+52:1.000'QTY+59:1.000'", "5")
  expect owed([order, "UNA:+,? '{wrong}", "UNA:+,? '{mended}"]) == [400, 24]
}

test "a notice of another type is refused even if it wouldn't count, but one with no type isn't" {
  notice = notice_text("DN1", "LIN+1++COLA'QTY+12:400'", each("9", "5", "1"))
  later = notice_text("DN1", "LIN+1++COLA'QTY+12:80'", "5", "202701060800")
  for kind in ["35E", "345", "3510", "35E:351"] {
    expect refusal([order, notice.replace("351", kind), later]).ends_with("only 351 is a delivery")
  }

  for kind in ["", "::9", "351::9"] {
    expect owed([order, notice.replace("351", kind), later]) == [400, 24]
  }
}

test "a line with another action counts, and a deleted one can be mended or canceled" {
  changed = notice_text("DN1", "LIN+1+{each("1", "3", "24")}+COLA'QTY+12:80'", "5")
  wrong = notice_text("DN1", "CPS+1'LIN+1++GIN'QTY+12:1'LIN+2+2+COLA'QTY+12:400'")
  expect refusal([order, wrong]) == "notice DN1: segment 10 (LIN): the line is marked as deleted"
  expect owed([order, wrong, changed]) == [400, 24]
  expect owed([order, wrong, notice_text("DN1", "LIN+2+2+COLA'QTY+12:400'", "1")]) == [480, 24]
}

const clocks: List<Text> = ["000000", "0900", "235959"]

test "a missing time never decides which correction wins" (seed: u32) {
  var rng = random.new(seed), sent = List<Text>(), timed = List<Text>()
  for at in 0..2 + rng.below(3) {
    (number, function) = ("DN{rng.below(2)}", ["9", "5", "5", "1"][rng.below(4)])
    link = if function == "9" { "" } else { "RFF+ACW:DN{rng.below(3)}'" }

    // With powers of two, what's owed shows which notices count.
    contents = "{link}LIN+1++COLA'QTY+12:{2.pow(at)}'"
    (day, clock) = ("2027010{5 + rng.below(2)}", clocks[rng.below(3)])
    timed.push(notice_text(number, contents, function, day + clock))
    sent.push(
      if rng.below(2) == 0 { timed[at] } else { notice_text(number, contents, function, day) }
    )
  }

  is_accepted = refusal(sent) == "accepted"
  expect is_accepted == (refusal(sent.reversed()) == "accepted")
  if is_accepted { expect owed([order] + sent) == owed([order] + timed) }
}

test "a correction with no time ties all day, until one of a later day settles it" {
  (function, rival_function) = each(("5", "5"), ("5", "1"), ("1", "5"))
  untimed = notice_text("DN2", "RFF+ACW:DN1'", function, "20270105")
  rival = notice_text(each("DN2", "DN3"), "RFF+ACW:DN1'", rival_function, "20270105{each(clocks)}")
  expect refusal(each([untimed, rival], [rival, untimed])).ends_with("neither is the later one")

  next_day = each("20270106", "202701060000")
  later = notice_text("DN2", "RFF+ACW:DN1'LIN+1++COLA'QTY+12:80'", "5", next_day)
  expect owed([order, untimed, later, rival, later]) == [400, 24]
}

test "a correction with no time beats an original, and a number that it names" {
  (function, link) = each(("9", "DN2"), ("9", "DN1"), ("5", "DN1"))
  at = each("20270105", "202701050900", "202701060900")
  earlier = notice_text(link, "LIN+1++COLA'QTY+12:400'", function, at)
  untimed = notice_text("DN2", "RFF+ACW:{link}'LIN+1++COLA'QTY+12:80'", "5", "20270105")
  expect owed([order, earlier, untimed]) == [400, 24]
}

test "an order or an original is the same with no time as at midnight" {
  truck = notice_text("DN1", "LIN+1++COLA'QTY+12:80'", at: "20270105")
  expect owed([order + truck, (order + truck).replace(":102'", "0000:203'")]) == [400, 24]
}

test "corrections with no original are sorted by supplier, whoever their buyers are" {
  ours = notice_text("DN2", "RFF+AAK:DN1'", "1")
  theirs = notice_text("DN2", "", "5").replace("SU+DEPOT", "SU+OTHER").replace("BY+SHOP", "BY+BAR")
  expect statement_for(each([ours, theirs, ours], [theirs, ours])).orphans
      .map(one => "{one.notice.supplier.id} {one.names}")
    == ["DEPOT DN1", "OTHER DN2"]
}

// Returns each kind of message that has a quantity, in turn.
fn each_message_for(code: Str, amount: Str) -> Text {
  each(
    order_text("PO2", "LIN+1++{code}'QTY+21:{amount}'"),
    replacement_text("PO1", "LIN+1++{code}'QTY+21:{amount}'"),
    change_text("CH1", "LIN+1+3+{code}'QTY+21:{amount}'"),
    notice_text("DN1", "LIN+1++{code}'QTY+12:{amount}'"),
    notice_text("DN1", "CPS+1'PAC+2'LIN+1++{code}'QTY+52:{amount}'", "5"),
  )
}

test "a copy may spell bottles another way" {
  table_text = each(product_table, table_with_cases)
  message = each_message_for("COLA", "5:BO")
  resent = message.replace(":BO", each("", ":EA", ":PCE"))
  expect statement_for([order, message, resent], table_text).orders
    == statement_for([order, message]).orders
}

fn is_conflict(why: Str) -> Bool {
  why.contains("different") or why.ends_with("neither is the later one")
}

test "under a case code, pieces aren't a copy of as many bottles" {
  message = each_message_for("COLA6", "5:BO")
  why = refusal([order, message, message.replace(":BO", each("", ":EA", ":PCE"))], table_with_cases)
  expect is_conflict(why)
}

test "in a copy, two units are the same just if they hold equally many" {
  // Each has the end of a row, and what a bottle, a case and a pallet hold.
  (row, sizes) = each(
    ("drink,6,4", [1, 6, 24]),
    ("drink,1,4", [1, 1, 4]),
    ("drink,6,1", [1, 6, 6]),
    ("drink,1,1", [1, 1, 1]),
    ("crate,24,4", [1, 1, 4]),
    ("crate,,1", [1, 1, 1]),
  )
  table_text = "{table_with_cases}\nX,X,{row},X6"
  message = each_message_for(each("X", "X6"), "5:#")
  sent = ["BO", "CS", "PF"].map(unit => message.replace("#", unit))
  for a, first in sent {
    for b, second in sent {
      if sizes[a] == sizes[b] {
        expect report_for([order, first, second], table_text)
          == report_for([order, second], table_text)
      } else {
        expect is_conflict(refusal([order, first, second], table_text))
      }
    }
  }
}

test "ten cases of six aren't a copy of 60 bottles" {
  message = each_message_for("COLA", "10:CS")
  expect is_conflict(refusal([order, message, message.replace("10:CS", "60")]))
}

test "units whose sizes aren't in the table aren't the same" {
  table_text = product_table + each("", "\nX,X,drink,,", "\nX,X,drink,,1")
  message = each_message_for("X", "5:CS")
  resent = message.replace(":CS", each(":BO", ":PF"))
  expect is_conflict(refusal([order, message, resent], table_text))
}
