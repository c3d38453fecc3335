import random
import ./samples {
  cancellation_text, change_text, enveloped, notice_text, order_text, owed, pallet_order,
  product_table, refusal, replacement_text, report_for, statement_for, table_with_cases,
}
import ./statuses { Delivery }

test "cases and bottles on two trucks are set against a pallet" {
  first = notice_text("DN1", "RFF+ON:PO1'LIN+1++COLA'QTY+12:50:CS'")
  second = notice_text("DN2", "LIN+1++COLA'QTY+12:100'LIN+2++GIN'QTY+12:20'RFF+ON:PO1:1'")
  line = statement_for([second, pallet_order, first]).orders[0].lines[0]
  expect (line.ordered, line.delivered(), line.substituted(), line.owed) == (480, 420, 20, 60)
  expect line.deliveries.map(delivery => (delivery.notice, delivery.bottles))
    == [("DN2", 20), ("DN1", 300), ("DN2", 100)]
}

test "nothing on a replaced notice counts, not even a line that the replacement leaves out" {
  original = notice_text("DN1", "LIN+1++COLA'QTY+12:400'LIN+2++GIN'QTY+12:24'LIN+3++TYPO'QTY+12:1'")
  expect owed([pallet_order, original, notice_text("DN1", "LIN+1++COLA'QTY+12:80'", "5")])
    == [400, 24]
  expect owed([pallet_order, original, notice_text("DN1", "LIN+1++COLA'QTY+12:80'", "1")])
    == [480, 24]
}

test "a mistake in a notice's contents only matters while the notice counts" {
  wrong = notice_text("DN1", "LIN+1++COLA'QTY+12:160:LTR'")
  expect refusal([pallet_order, wrong]) == `notice DN1: segment 8 (QTY): unknown unit "LTR"`
  expect owed([pallet_order, wrong, notice_text("DN1", "LIN+1++COLA'QTY+12:80'", "5")]) == [400, 24]
  expect owed([pallet_order, wrong, notice_text("DN1", "LIN+1++COLA'", "1")]) == [480, 24]
}

test "goods that name no order fill the oldest one" {
  older = order_text("PO9", "LIN+1++GIN'QTY+21:4'", "20270102")
  expect owed([pallet_order, older, notice_text("DN1", "LIN+1++GIN'QTY+12:10'")]) == [0, 480, 18]
}

test "the earlier truck gets the line" {
  late = notice_text("DN1", "LIN+1++GIN'QTY+12:24'", at: "202701060800")
  early = notice_text("DN2", "LIN+1++GIN'QTY+12:24'")
  expect statement_for([pallet_order, late, early]).orders[0].lines[1].deliveries
    == [Delivery { notice: "DN2", bottles: 24, substitute: none }]
}

test "two suppliers' trucks that tie are taken in the same order, whichever file is first" {
  ours = notice_text("DN1", "LIN+1++GIN'QTY+12:20'")
  theirs = notice_text("DN1", "LIN+1++GIN'QTY+12:10'").replace("SU+DEPOT", "SU+OTHER")
  line = statement_for(
    each([pallet_order, ours, theirs], [theirs, ours, pallet_order])
  ).orders[0].lines[1]
  expect line.deliveries.map(delivery => delivery.bottles) == [20, 4]
}

fn first_date(files: [Text]) -> Text {
  statement = statement_for(files)
  "{statement.as_of(statement.orders[0])}"
}

test "a response is dated by its buyer's latest message, whichever file it's in" {
  late = notice_text("DN1", "", at: "202701061234")
  expect first_date([late, pallet_order, notice_text("DN2", "")]) == "2027-01-06T12:34:00.000Z"
  expect first_date([order_text("PO2", "", "20270109"), pallet_order, late])
    == "2027-01-09T00:00:00.000Z"
  expect first_date([pallet_order, late, notice_text("DN1", "", "5")]) == "2027-01-06T12:34:00.000Z"
  expect first_date([pallet_order, notice_text("DN1", "", "1", "20270107")])
    == "2027-01-07T00:00:00.000Z"
}

test "an amendment dates all of its own buyer's responses, whether or not it's applied" {
  (number, at) = (each("PO1", "PO2"), "202701081015")
  amendment = each(
    replacement_text(number, "", at),
    cancellation_text(number, at),
    change_text("CH1", "LIN+1+2'", at, number),
  )
  expect first_date([pallet_order, amendment]) == "2027-01-08T10:15:00.000Z"
  expect first_date([pallet_order, amendment.replace("SHOP", "BAR")]) == "2027-01-04T00:00:00.000Z"
}

test "two buyers may use the same order number" {
  notice = notice_text("DN1", "LIN+1++GIN'QTY+12:10'RFF+ON:PO1:2'")
  expect owed([pallet_order, pallet_order.replace("SHOP", "BAR"), notice]) == [480, 24, 480, 14]
}

test "crates are neither delivered nor owed" {
  with_crates = order_text("PO1", "LIN+1++COLA'QTY+21:6'LIN+2++CRATE'QTY+21:1'")
  notice = notice_text("DN1", "LIN+1++CRATE'QTY+12:9'RFF+ON:PO1:{each(1, 2)}'")
  lines = statement_for([with_crates, notice]).orders[0].lines
  expect lines.map(line => (line.delivered(), line.owed)) == [(0, 6), (0, 0)]
}

test "what can't be reconciled is refused, with its place" {
  expect refusal([pallet_order.replace("GIN", "RUM")])
    == "order PO1, line 2: product RUM isn't in the product table"
  expect refusal([notice_text("DN1", "LIN+7++COLA'QTY+12:0.5'")])
    == "notice DN1, line 7: the quantity isn't a whole number of bottles or crates"
  expect refusal([
    pallet_order,
    each(pallet_order.replace("2:CS", "3:CS"), pallet_order.replace("20270104", "20270105")),
  ]) == "segment 3 (BGM): there's already a different order PO1"
  expect refusal([enveloped("INVOIC", "")])
    == "segment 2 (UNH): the message must be an ORDERS, an ORDCHG or a DESADV"
}

test "goods can't stand in for an unknown product, on a notice that counts" {
  wrong = notice_text("DN1", "LIN+7++GIN'PIA+4+COAL'QTY+12:12'")
  expect refusal([pallet_order, wrong])
    == "notice DN1, line 7: product COAL isn't in the product table"
  expect owed([pallet_order, wrong, notice_text("DN1", "LIN+1++COLA'QTY+12:80'", "5")]) == [400, 24]
}

test "a notice of another type is refused even if it wouldn't count, but one with no type isn't" {
  notice = notice_text("DN1", "LIN+1++COLA'QTY+12:400'", each("9", "5", "1"))
  later = notice_text("DN1", "LIN+1++COLA'QTY+12:80'", "5", "202701060800")
  for kind in ["35E", "345", "3510", "35E:351"] {
    expect refusal([pallet_order, notice.replace("351", kind), later])
      .ends_with("only 351 is a delivery")
  }

  for kind in ["", "::9", "351::9"] {
    expect owed([pallet_order, notice.replace("351", kind), later]) == [400, 24]
  }
}

test "a line with another action counts, and a deleted one can be mended or canceled" {
  changed = notice_text("DN1", "LIN+1+{each("1", "3", "24")}+COLA'QTY+12:80'", "5")
  wrong = notice_text("DN1", "CPS+1'LIN+1++GIN'QTY+12:1'LIN+2+2+COLA'QTY+12:400'")
  expect refusal([pallet_order, wrong])
    == "notice DN1: segment 10 (LIN): the line is marked as deleted"
  expect owed([pallet_order, wrong, changed]) == [400, 24]
  expect owed([pallet_order, wrong, notice_text("DN1", "LIN+2+2+COLA'QTY+12:400'", "1")])
    == [480, 24]
}

const clocks: List<Text> = ["000000", "0900", "235959"]

test "a missing time never decides which correction wins" (seed: u32) {
  var rng = random.new(seed), sent = List<Text>(), timed = List<Text>()
  for at in 0..2 + rng.below(3) {
    (number, function) = ("DN{rng.below(2)}", ["9", "5", "5", "1"][rng.below(4)])
    link = if function == "9" { "" } else { "RFF+ACW:DN{rng.below(3)}'" }

    // With powers of two, what's owed shows which notices count.
    contents = "{link}LIN+1++COLA'QTY+12:{2.pow(at)}'"
    (day, clock) = ("2027010{5 + rng.below(2)}", clocks[rng.below(3)])
    timed.push(notice_text(number, contents, function, day + clock))
    sent.push(
      if rng.below(2) == 0 { timed[at] } else { notice_text(number, contents, function, day) }
    )
  }

  is_accepted = refusal(sent) == "accepted"
  expect is_accepted == (refusal(sent.reversed()) == "accepted")
  if is_accepted {
    expect owed([pallet_order] + sent) == owed([pallet_order] + timed)
  }
}

test "a correction with no time ties all day, until one of a later day settles it" {
  (function, rival_function) = each(("5", "5"), ("5", "1"), ("1", "5"))
  untimed = notice_text("DN2", "RFF+ACW:DN1'", function, "20270105")
  rival = notice_text(each("DN2", "DN3"), "RFF+ACW:DN1'", rival_function, "20270105{each(clocks)}")
  expect refusal(each([untimed, rival], [rival, untimed])).ends_with("neither is the later one")

  next_day = each("20270106", "202701060000")
  later = notice_text("DN2", "RFF+ACW:DN1'LIN+1++COLA'QTY+12:80'", "5", next_day)
  expect owed([pallet_order, untimed, later, rival, later]) == [400, 24]
}

test "a correction with no time beats an original, and a number that it names" {
  (function, link) = each(("9", "DN2"), ("9", "DN1"), ("5", "DN1"))
  at = each("20270105", "202701050900", "202701060900")
  earlier = notice_text(link, "LIN+1++COLA'QTY+12:400'", function, at)
  untimed = notice_text("DN2", "RFF+ACW:{link}'LIN+1++COLA'QTY+12:80'", "5", "20270105")
  expect owed([pallet_order, earlier, untimed]) == [400, 24]
}

test "corrections with no original are sorted by supplier, whoever their buyers are" {
  ours = notice_text("DN2", "RFF+AAK:DN1'", "1")
  theirs = notice_text("DN2", "", "5").replace("SU+DEPOT", "SU+OTHER").replace("BY+SHOP", "BY+BAR")
  expect statement_for(each([ours, theirs, ours], [theirs, ours])).orphans
      .map(one => "{one.notice.supplier.id} {one.names}")
    == ["DEPOT DN1", "OTHER DN2"]
}
