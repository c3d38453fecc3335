import server/scenarios
import ./main { expect_refusal }
import ./samples {
  notice_text, only_message, owed, pallet_order, refusal, sample_catalog, short_truck,
}

// The contents start at segment 7.
pub fn notice_with(contents: Str, function: Str = "9") -> Notice {
  read_notice(only_message(notice_text("DN2", contents, function)), sample_catalog())
}

pub fn notice_refusal(contents: Str, function: Str = "9") -> Text {
  parsed = notice_with(contents, function) catch problem { return problem.message }
  if parsed.contents is :unreadable(problem) { return problem.message }
  "accepted"
}

pub const goods = "LIN+1++COLA'QTY+12:5'"

test "a return is refused" with scenarios {
  expect_refusal(
    short_truck.replace("BGM+351", "BGM+35E::9"),
    `more: notice DN1: segment 3 (BGM): its type is "35E", and only 351 is a delivery`,
  )
}

test "a notice of another type is refused even if it wouldn't count, but one with no type isn't" {
  notice = notice_text("DN1", "LIN+1++COLA'QTY+12:400'", each("9", "5", "1"))
  later = notice_text("DN1", "LIN+1++COLA'QTY+12:80'", "5", "202701060800")
  for kind in ["35E", "345", "3510", "35E:351"] {
    expect refusal([pallet_order, notice.replace("351", kind), later])
      .ends_with("only 351 is a delivery")
  }

  for kind in ["", "::9", "351::9"] {
    expect owed([pallet_order, notice.replace("351", kind), later]) == [400, 24]
  }
}

test "only a replacement or a cancellation replaces another notice" {
  expect notice_with("RFF+{each("ACW", "AAK")}:DN1'", each("5", "1")).replaces == "DN1"
  expect notice_with("RFF+ACW:DN2'", "5").replaces is none
  expect notice_with("RFF+AAK:DN1'", each("9", "")).replaces is none
  expect notice_refusal("", "4")
    == "segment 3 (BGM): a notice's function must be 9 (original), 5 (replace) or 1 (cancel)"
}

test "RFF+ACW comes before RFF+AAK, and only the header says what's replaced" {
  expect notice_with("RFF+AAK:DN0'RFF+ACW:DN1'", "5").replaces == "DN1"
  expect notice_with("{each("CPS+1'", goods)}RFF+ACW:DN1'NAD+BY+BAR'", "5").replaces is none
}

test "an original that names another notice in an RFF+ACW is refused" with scenarios {
  expect_refusal(
    notice_text("DN2", "RFF+ACW:DN1'LIN+1++COLA'QTY+12:60'") + short_truck,
    "more: notice DN2: segment 7 (RFF): an original can't replace notice DN1",
  )
}

test "an original is only refused for an RFF+ACW in its header that may name another notice" {
  function = each("9", "")
  expect notice_refusal("RFF+ACW:DN2'RFF+ACW:DN1'", function)
    == "notice DN2: segment 8 (RFF): an original can't replace notice DN1"
  expect notice_refusal("RFF+ACW+DN1'", function)
    == `notice DN2: segment 7 (RFF): "DN1" is past its last value`
  expect notice_refusal("RFF+ACW:DN2'RFF+ACW:DN2'RFF+ACW'", function) == "accepted"
  expect notice_refusal("{each("CPS+1'", goods)}RFF+ACW:DN1'", function) == "accepted"
}
