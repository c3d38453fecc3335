import ./goods { ordered, shipped }

test "a credit takes the smaller of what's left and what's owed" {
  var ledger = Ledger([ordered(10, "COLA"), ordered(9, "COLA", number: 2)], [shipped(12, "COLA")])
  for line in [0, 0, 1, 1] { ledger.credit(0, line) }
  expect ledger.credits
    == [Credit { shipment: 0, line: 0, bottles: 10 }, Credit { shipment: 0, line: 1, bottles: 2 }]
  expect ledger.owed == [0, 7] and ledger.left == [0]
}

test "goods may fill a line that they name, or one for their product" {
  line = ordered(1, "COLA", day: 5)
  expect shipped(1, "GIN", :line("A", 1), day: 4).may_fill(line)
  expect shipped(1, "COLA", :orders(["B", "A"]), day: 4).may_fill(line)
  expect shipped(1, "COLA", day: 5).may_fill(line)
  expect shipped(1, "GIN", substitute_for: "COLA").may_fill(line)
}

test "goods that are meant for something else may not" {
  line = ordered(1, "COLA", day: 5)
  expect not shipped(1, "COLA", each(:line("A", 2), :line("B", 1), :orders(["B"]))).may_fill(line)
  expect not shipped(1, "COLA", :line("A", 1), buyer: "OTHER").may_fill(line)
  expect not shipped(1, "COLA", day: 4).may_fill(line)
  expect not shipped(1, "COLA", substitute_for: "GIN").may_fill(line)
  expect not shipped(1, "GIN", :orders(["A"])).may_fill(line)
}

test "crates fill nothing, even by name or as substitutes" {
  expect not shipped(1, "CRATE", :line("A", 1), "COLA").may_fill(ordered(1, "COLA"))
  expect not shipped(1, each("CRATE", "COLA"), :line("A", 1)).may_fill(ordered(1, "CRATE"))
}
