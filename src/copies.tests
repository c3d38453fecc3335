// A message that's sent again counts once. These tests say which messages are copies.
import ./samples {
  change_text, crated_order, notice_text, order_text, outcome, owed, pallet_order, product_table,
  refusal, replacement_text, report_for, short_truck, statement_for, table_with_cases,
}

test "a file that's given twice counts once" {
  notice = notice_text("DN1", "LIN+1++GIN'QTY+12:10'")
  expect owed([pallet_order, notice, pallet_order, notice]) == [480, 14]
}

test "a cancellation may be sent twice, even if its lines can't be read" {
  cancellation = notice_text("DN1", "LIN+1++GIN'", "1")
  original = notice_text("DN1", "LIN+1++GIN'QTY+12:10'")
  expect owed([pallet_order, original, cancellation + cancellation]) == [480, 24]
}

test "a mistake in a notice that's sent twice is named, and isn't called a conflict" {
  wrong = notice_text("DN1", "LIN+1++COLA'QTY+12:160:LTR'", each("9", "5"))
  expect refusal([pallet_order, wrong + wrong]) == `notice DN1: segment 8 (QTY): unknown unit "LTR"`
}

test "sending a notice again changes nothing, whatever is wrong with it" (changes: List<(u8, u8)>) {
  var segments: List<Text> = [
    "RFF+ON:PO1'", "CPS+1'", "PAC+2'", "LIN+1++COLA'", "QTY+52:3:CS'", "RFF+LI:1'",
  ]
  for (from, to) in changes.first_items(2) { segments[to % 6] = segments[from % 6] }

  notice = notice_text("DN1", segments.join(""), each("9", "5", "1"))
  others = each("", short_truck, notice_text("DN1", "", "5", "202701060800"))
  expect outcome([crated_order, notice + others + notice])
    == outcome([crated_order, notice + others])
}

test "an order or an original is the same with no time as at midnight" {
  truck = notice_text("DN1", "LIN+1++COLA'QTY+12:80'", at: "20270105")
  expect owed([pallet_order + truck, (pallet_order + truck).replace(":102'", "0000:203'")])
    == [400, 24]
}

test "a deletion with a code isn't a copy of one without" {
  (bare, coded) = (change_text("CH1", "LIN+1+2'"), change_text("CH1", "LIN+1+2+COLA:EN'"))
  expect refusal([pallet_order, bare, coded]).ends_with("neither is the later one")
}

// Returns each kind of message that has a quantity, in turn.
fn each_message_for(code: Str, amount: Str) -> Text {
  each(
    order_text("PO2", "LIN+1++{code}'QTY+21:{amount}'"),
    replacement_text("PO1", "LIN+1++{code}'QTY+21:{amount}'"),
    change_text("CH1", "LIN+1+3+{code}'QTY+21:{amount}'"),
    notice_text("DN1", "LIN+1++{code}'QTY+12:{amount}'"),
    notice_text("DN1", "CPS+1'PAC+2'LIN+1++{code}'QTY+52:{amount}'", "5"),
  )
}

fn is_conflict(why: Str) -> Bool {
  why.contains("different") or why.ends_with("neither is the later one")
}

test "a copy may spell bottles another way" {
  table_text = each(product_table, table_with_cases)
  message = each_message_for("COLA", "5:BO")
  resent = message.replace(":BO", each("", ":EA", ":PCE"))
  expect statement_for([pallet_order, message, resent], table_text).orders
    == statement_for([pallet_order, message]).orders
}

test "under a case code, pieces aren't a copy of as many bottles" {
  message = each_message_for("COLA6", "5:BO")
  why = refusal(
    [pallet_order, message, message.replace(":BO", each("", ":EA", ":PCE"))],
    table_with_cases,
  )
  expect is_conflict(why)
}

test "in a copy, two units are the same just if they hold equally many" {
  // Each has the end of a row, and what a bottle, a case and a pallet hold.
  (row, sizes) = each(
    ("drink,6,4", [1, 6, 24]),
    ("drink,1,4", [1, 1, 4]),
    ("drink,6,1", [1, 6, 6]),
    ("drink,1,1", [1, 1, 1]),
    ("crate,24,4", [1, 1, 4]),
    ("crate,,1", [1, 1, 1]),
  )
  table_text = "{table_with_cases}\nX,X,{row},X6"
  message = each_message_for(each("X", "X6"), "5:#")
  sent = ["BO", "CS", "PF"].map(unit => message.replace("#", unit))
  for a, first in sent {
    for b, second in sent {
      if sizes[a] == sizes[b] {
        expect report_for([pallet_order, first, second], table_text)
          == report_for([pallet_order, second], table_text)
      } else {
        expect is_conflict(refusal([pallet_order, first, second], table_text))
      }
    }
  }
}

test "ten cases of six aren't a copy of 60 bottles" {
  message = each_message_for("COLA", "10:CS")
  expect is_conflict(refusal([pallet_order, message, message.replace("10:CS", "60")]))
}

test "units whose sizes aren't in the table aren't the same" {
  table_text = product_table + each("", "\nX,X,drink,,", "\nX,X,drink,,1")
  message = each_message_for("X", "5:CS")
  resent = message.replace(":CS", each(":BO", ":PF"))
  expect is_conflict(refusal([pallet_order, message, resent], table_text))
}
