import ./notices { goods, notice_refusal, notice_with }

const per_pack = "LIN+1++COLA'QTY+52:5'"

fn totals(contents: Str) -> List<Int> {
  notice_with(contents).lines().map(line => Int(line.quantity.numerator))
}

test "a quantity per pack is multiplied by its own group and those around it" {
  pallets = "CPS+1'CPS+2+1'PAC+2++201'{per_pack}"
  cases = "CPS+3+2'CPS+4+3'PAC+40++CT'{per_pack}CPS+5+2'PAC+3++CT'{per_pack}"
  expect totals("{pallets}{cases}CPS+6+1'PAC+7++CT'{per_pack}") == [10, 400, 30, 35]
}

test "a despatched quantity is a total, whatever the packs say" {
  expect totals("{goods}CPS+1'PAC+2'CPS+2+1'PAC+1'PAC+20'{goods}QTY+52:9'") == [5, 5]
}

test "groups can nest very deeply" {
  var contents = "CPS+0'PAC+3'"
  for id in 1..=20_000 { contents.add("CPS+{id}+{id - 1}'PAC+1'") }
  expect totals(contents + per_pack) == [15]
}

test "wrong packing is refused" {
  expect notice_refusal("CPS+1'CPS+1'") == "segment 8 (CPS): there's already a group 1"
  expect notice_refusal("CPS+1+1'") == "segment 7 (CPS): its parent 1 doesn't come before it"
  expect notice_refusal("LIN+1++COLA'") == "segment 7 (LIN): it needs QTY+12 or QTY+52"
  expect notice_refusal("CPS+1'PAC+2'CPS+2+1'{per_pack}")
    == "segment 11 (QTY): a quantity per pack needs a PAC in its group"
  expect notice_refusal("CPS+1'{each("PAC+1'PAC+2'", "PAC+x'FTX'")}CPS+2+1'PAC+2'{per_pack}")
    == "segment 13 (QTY): a PAC around it is one of several, is out of place or has no count"
  expect notice_refusal(
    "CPS+1'PAC+99999999'CPS+2+1'PAC+{each(9_999_999, 99_999_999, Int.max_value())}'{per_pack}"
  ) == "segment 12 (QTY): over all of its packs, it comes to more than 15 digits"
}

test "a quantity per pack is refused near a PAC that doesn't open a group" {
  contents = each(
    "CPS+1'PAC+2'{goods}PAC+10'{per_pack}",
    "CPS+1'{goods}PAC+2'CPS+2+1'PAC+3'{per_pack}",
    "PAC+2'CPS+1'PAC+3'{per_pack}",
  )
  expect notice_refusal(contents).ends_with("is one of several, is out of place or has no count")
  expect totals(contents.replace("QTY+52", "QTY+12")).all(total => total == 5)
}

test "a line can say what it stands in for" {
  expect notice_with("{goods}PIA+1+X'{goods}PIA+4+GIN:EN'").lines().map(line => line.substitute_for)
    == [none, "GIN"]
}

test "the LIN's code says what a piece is, and a PIA's doesn't" {
  qty = "QTY+{each(12, 52)}:5{each("", ":EA", ":PCE")}'"
  contents = "CPS+1'PAC+2'LIN+1++GIN12'PIA+4+COLA'{qty}LIN+2++GIN'PIA+4+COLA6'{qty}"
  expect notice_with(contents).lines().map(line => line.quantity.unit) == [:case, :bottle]
}
