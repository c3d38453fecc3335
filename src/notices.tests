import server/scenarios
import ./main { expect_refusal }
import ./samples {
  notice_text, only_message, owed, pallet_order, refusal, sample_catalog, short_truck,
}

// The contents start at segment 7.
pub fn notice_with(contents: Str, function: Str = "9") -> Notice {
  read_notice(only_message(notice_text("DN2", contents, function)), sample_catalog())
}

fn totals(contents: Str) -> List<Int> {
  notice_with(contents).lines().map(line => Int(line.quantity.numerator))
}

pub fn notice_refusal(contents: Str, function: Str = "9") -> Text {
  parsed = notice_with(contents, function) catch problem { return problem.message }
  if parsed.contents is :unreadable(problem) { return problem.message }
  "accepted"
}

pub const goods = "LIN+1++COLA'QTY+12:5'"
const per_pack = "LIN+1++COLA'QTY+52:5'"

test "a quantity per pack is multiplied by its own group and those around it" {
  pallets = "CPS+1'CPS+2+1'PAC+2++201'{per_pack}"
  cases = "CPS+3+2'CPS+4+3'PAC+40++CT'{per_pack}CPS+5+2'PAC+3++CT'{per_pack}"
  expect totals("{pallets}{cases}CPS+6+1'PAC+7++CT'{per_pack}") == [10, 400, 30, 35]
}

test "a despatched quantity is a total, whatever the packs say" {
  expect totals("{goods}CPS+1'PAC+2'CPS+2+1'PAC+1'PAC+20'{goods}QTY+52:9'") == [5, 5]
}

test "groups can nest very deeply" {
  var contents = "CPS+0'PAC+3'"
  for id in 1..=20_000 { contents.add("CPS+{id}+{id - 1}'PAC+1'") }
  expect totals(contents + per_pack) == [15]
}

test "wrong packing is refused" {
  expect notice_refusal("CPS+1'CPS+1'") == "segment 8 (CPS): there's already a group 1"
  expect notice_refusal("CPS+1+1'") == "segment 7 (CPS): its parent 1 doesn't come before it"
  expect notice_refusal("LIN+1++COLA'") == "segment 7 (LIN): it needs QTY+12 or QTY+52"
  expect notice_refusal("CPS+1'PAC+2'CPS+2+1'{per_pack}")
    == "segment 11 (QTY): a quantity per pack needs a PAC in its group"
  expect notice_refusal("CPS+1'{each("PAC+1'PAC+2'", "PAC+x'FTX'")}CPS+2+1'PAC+2'{per_pack}")
    == "segment 13 (QTY): a PAC around it is one of several, is out of place or has no count"
  expect notice_refusal(
    "CPS+1'PAC+99999999'CPS+2+1'PAC+{each(9_999_999, 99_999_999, Int.max_value())}'{per_pack}"
  ) == "segment 12 (QTY): over all of its packs, it comes to more than 15 digits"
}

test "a quantity per pack is refused near a PAC that doesn't open a group" {
  contents = each(
    "CPS+1'PAC+2'{goods}PAC+10'{per_pack}",
    "CPS+1'{goods}PAC+2'CPS+2+1'PAC+3'{per_pack}",
    "PAC+2'CPS+1'PAC+3'{per_pack}",
  )
  expect notice_refusal(contents).ends_with("is one of several, is out of place or has no count")
  expect totals(contents.replace("QTY+52", "QTY+12")).all(total => total == 5)
}

test "a line can say what it stands in for" {
  expect notice_with("{goods}PIA+1+X'{goods}PIA+4+GIN:EN'").lines().map(line => line.substitute_for)
    == [none, "GIN"]
}

test "a return is refused" with scenarios {
  expect_refusal(
    short_truck.replace("BGM+351", "BGM+35E::9"),
    `more: notice DN1: segment 3 (BGM): its type is "35E", and only 351 is a delivery`,
  )
}

test "a notice of another type is refused even if it wouldn't count, but one with no type isn't" {
  notice = notice_text("DN1", "LIN+1++COLA'QTY+12:400'", each("9", "5", "1"))
  later = notice_text("DN1", "LIN+1++COLA'QTY+12:80'", "5", "202701060800")
  for kind in ["35E", "345", "3510", "35E:351"] {
    expect refusal([pallet_order, notice.replace("351", kind), later])
      .ends_with("only 351 is a delivery")
  }

  for kind in ["", "::9", "351::9"] {
    expect owed([pallet_order, notice.replace("351", kind), later]) == [400, 24]
  }
}

test "only a replacement or a cancellation replaces another notice" {
  expect notice_with("RFF+{each("ACW", "AAK")}:DN1'", each("5", "1")).replaces == "DN1"
  expect notice_with("RFF+ACW:DN2'", "5").replaces is none
  expect notice_with("RFF+AAK:DN1'", each("9", "")).replaces is none
  expect notice_refusal("", "4")
    == "segment 3 (BGM): a notice's function must be 9 (original), 5 (replace) or 1 (cancel)"
}

test "RFF+ACW comes before RFF+AAK, and only the header says what's replaced" {
  expect notice_with("RFF+AAK:DN0'RFF+ACW:DN1'", "5").replaces == "DN1"
  expect notice_with("{each("CPS+1'", goods)}RFF+ACW:DN1'NAD+BY+BAR'", "5").replaces is none
}

test "an original that names another notice in an RFF+ACW is refused" with scenarios {
  expect_refusal(
    notice_text("DN2", "RFF+ACW:DN1'LIN+1++COLA'QTY+12:60'") + short_truck,
    "more: notice DN2: segment 7 (RFF): an original can't replace notice DN1",
  )
}

test "an original is only refused for an RFF+ACW in its header that may name another notice" {
  function = each("9", "")
  expect notice_refusal("RFF+ACW:DN2'RFF+ACW:DN1'", function)
    == "notice DN2: segment 8 (RFF): an original can't replace notice DN1"
  expect notice_refusal("RFF+ACW+DN1'", function)
    == `notice DN2: segment 7 (RFF): "DN1" is past its last value`
  expect notice_refusal("RFF+ACW:DN2'RFF+ACW:DN2'RFF+ACW'", function) == "accepted"
  expect notice_refusal("{each("CPS+1'", goods)}RFF+ACW:DN1'", function) == "accepted"
}

test "the LIN's code says what a piece is, and a PIA's doesn't" {
  qty = "QTY+{each(12, 52)}:5{each("", ":EA", ":PCE")}'"
  contents = "CPS+1'PAC+2'LIN+1++GIN12'PIA+4+COLA'{qty}LIN+2++GIN'PIA+4+COLA6'{qty}"
  expect notice_with(contents).lines().map(line => line.quantity.unit) == [:case, :bottle]
}
