// How the goods on whole notices are set against whole orders.
import ./samples { enveloped, notice_text, order_text, owed, pallet_order, refusal, statement_for }
import ./statuses { Delivery }

test "cases and bottles on two trucks are set against a pallet" {
  first = notice_text("DN1", "RFF+ON:PO1'LIN+1++COLA'QTY+12:50:CS'")
  second = notice_text("DN2", "LIN+1++COLA'QTY+12:100'LIN+2++GIN'QTY+12:20'RFF+ON:PO1:1'")
  line = statement_for([second, pallet_order, first]).orders[0].lines[0]
  expect (line.ordered, line.delivered(), line.substituted(), line.owed) == (480, 420, 20, 60)
  expect line.deliveries.map(delivery => (delivery.notice, delivery.bottles))
    == [("DN2", 20), ("DN1", 300), ("DN2", 100)]
}

test "goods that name no order fill the oldest one" {
  older = order_text("PO9", "LIN+1++GIN'QTY+21:4'", "20270102")
  expect owed([pallet_order, older, notice_text("DN1", "LIN+1++GIN'QTY+12:10'")]) == [0, 480, 18]
}

test "the earlier truck gets the line" {
  late = notice_text("DN1", "LIN+1++GIN'QTY+12:24'", at: "202701060800")
  early = notice_text("DN2", "LIN+1++GIN'QTY+12:24'")
  expect statement_for([pallet_order, late, early]).orders[0].lines[1].deliveries
    == [Delivery { notice: "DN2", bottles: 24, substitute: none }]
}

test "two suppliers' trucks that tie are taken in the same order, whichever file is first" {
  ours = notice_text("DN1", "LIN+1++GIN'QTY+12:20'")
  theirs = notice_text("DN1", "LIN+1++GIN'QTY+12:10'").replace("SU+DEPOT", "SU+OTHER")
  files = each([pallet_order, ours, theirs], [theirs, ours, pallet_order])
  line = statement_for(files).orders[0].lines[1]
  expect line.deliveries.map(delivery => delivery.bottles) == [20, 4]
}

test "two buyers may use the same order number" {
  notice = notice_text("DN1", "LIN+1++GIN'QTY+12:10'RFF+ON:PO1:2'")
  expect owed([pallet_order, pallet_order.replace("SHOP", "BAR"), notice]) == [480, 24, 480, 14]
}

test "crates are neither delivered nor owed" {
  with_crates = order_text("PO1", "LIN+1++COLA'QTY+21:6'LIN+2++CRATE'QTY+21:1'")
  notice = notice_text("DN1", "LIN+1++CRATE'QTY+12:9'RFF+ON:PO1:{each(1, 2)}'")
  lines = statement_for([with_crates, notice]).orders[0].lines
  expect lines.map(line => (line.delivered(), line.owed)) == [(0, 6), (0, 0)]
}

test "what can't be reconciled is refused, with its place" {
  expect refusal([pallet_order.replace("GIN", "RUM")])
    == "order PO1, line 2: product RUM isn't in the product table"
  expect refusal([notice_text("DN1", "LIN+7++COLA'QTY+12:0.5'")])
    == "notice DN1, line 7: the quantity isn't a whole number of bottles or crates"
  expect refusal([
    pallet_order,
    each(pallet_order.replace("2:CS", "3:CS"), pallet_order.replace("20270104", "20270105")),
  ]) == "segment 3 (BGM): there's already a different order PO1"
  expect refusal([enveloped("INVOIC", "")])
    == "segment 2 (UNH): the message must be an ORDERS, an ORDCHG or a DESADV"
}
