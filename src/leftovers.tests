import ./goods { ordered, shipped }
import ./matching

fn left_of(shipment: Shipment) -> List<(Int, Reason)> {
  lines = [ordered(10, "COLA", day: 5), ordered(10, "CRATE", number: 2, day: 5)]
  ledger = matching.assign(lines, [shipment])
  leftovers(ledger, [("SHOP", "A"), ("SHOP", "EMPTY")]).map(one => (Int(one.count), one.reason))
}

test "goods that are all credited aren't left over" {
  expect left_of(shipped(each(0, 10), "COLA")) == []
}

test "each kind of leftover has its reason" {
  expect left_of(shipped(12, "COLA", each(:line("A", 1), :orders(["A"]), :unnamed), day: 5))
    == [(2, :surplus)]
  expect left_of(shipped(12, "GIN", substitute_for: "COLA")) == [(2, :surplus)]
  expect left_of(shipped(3, "CRATE", each(:line("A", 2), :unnamed))) == [(3, :crates)]
  expect left_of(shipped(3, "GIN", each(:orders(["A"]), :orders(["EMPTY"]), :unnamed)))
    == [(3, :not_ordered)]
  expect left_of(shipped(3, "COLA", day: 4)) == [(3, :not_ordered)]
  expect left_of(shipped(3, "GIN", each(:line("B", 1), :orders(["A", "B"]))))
    == [(3, :unknown_order("B"))]
  expect left_of(shipped(3, "COLA", :orders(["A"]), buyer: "BAR")) == [(3, :unknown_order("A"))]
  expect left_of(shipped(3, "COLA", :line("A", 2))) == [(3, :unknown_line("A", 2))]
}
