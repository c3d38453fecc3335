// How an amount's decimals are read, in each kind of message.
import server/scenarios
import ./main { expect_refusal }
import ./samples { change_text, notice_text, order_text, owed, pallet_order, refusal }

test "an amount per pack may be padded with zeros" {
  padded = notice_text("DN1", "CPS+1'PAC+4'LIN+1++COLA'QTY+52:2.50000000000000:CS'")
  expect owed([pallet_order, padded]) == [420, 24]
}

test "1.000 is refused if the UNA's decimal mark is a comma" with scenarios {
  why = `segment 8 (QTY): "1.000" could mean thousands, as its mark isn't the UNA's decimal mark`
  (text, place) = each(
    (notice_text("DN1", "LIN+1++COLA'QTY+12:1.000'"), "notice DN1"),
    (order_text("PO2", "LIN+1++COLA'QTY+21:1.000'"), "more: order PO2"),
  )
  expect_refusal("UNA:+,? '{text}", "{place}: {why}")
}

test "a change is named if its amount could mean thousands" with scenarios {
  expect_refusal(
    "UNA:+,? '" + change_text("CH1", "LIN+1+3+COLA:EN'QTY+21:1.000'"),
    `more: change CH1: segment 9 (QTY): "1.000" could mean thousands,`
      + " as its mark isn't the UNA's decimal mark",
  )
}

test "an amount keeps its value, unless its UNA lets its mark be a thousands separator" {
  (named, mark, decimals) = (each("", ".", ",", " "), each(".", ","), each(0..=4))
  advice = if named == "" { "" } else { "UNA:+{named}? '" }
  amount = "12{mark}{"0".repeat(decimals)}"
  (message, total_owed) = each(
    (order_text("PO2", "LIN+1++COLA'QTY+21:{amount}'"), 516),
    (notice_text("DN1", "LIN+1++COLA'QTY+12:{amount}:CS'"), 432),
    (notice_text("DN1", "CPS+1'PAC+2'LIN+1++COLA'QTY+52:{amount}'"), 480),
  )

  file = "UNA:+,? '{pallet_order}{advice}{message}"
  if named != "" and named != mark and decimals == 3 {
    expect refusal([file]).contains("\"{amount}\" could mean thousands")
  } else {
    expect owed([file]).sum() == total_owed
  }
}

test "a doubtful amount doesn't matter if it's skipped, or its notice is replaced" {
  wrong = notice_text("DN1", "LIN+1++COLA'QTY+12:1.000'")
  mended = notice_text("DN1", "LIN+1++COLA'QTY+12:80'QTY+52:1.000'QTY+59:1.000'", "5")
  expect owed([pallet_order, "UNA:+,? '{wrong}", "UNA:+,? '{mended}"]) == [400, 24]
}
