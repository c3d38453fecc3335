import ./goods { ordered, shipped }
import ./matching
import ./orders { read_order }
import ./samples { only_message, order_text, sample_catalog }

fn numbered(number: Str) -> Order {
  read_order(only_message(order_text(number, "")), sample_catalog())
}

fn left_of(shipment: Shipment) -> List<(Int, Reason)> {
  lines = [ordered(10, "COLA", day: 5), ordered(10, "CRATE", number: 2, day: 5)]
  ledger = matching.assign(lines, [shipment])
  known = [
    Order { ..numbered("A"), deleted: [3] },
    numbered("EMPTY"),
    Order { ..numbered("GONE"), deleted: [1], is_canceled: true },
  ]
  leftovers(ledger, known).map(one => (Int(one.count), one.reason))
}

test "goods that are all credited aren't left over" {
  expect left_of(shipped(each(0, 10), "COLA")) == []
}

test "each kind of leftover has its reason" {
  expect left_of(shipped(12, "COLA", each(:line("A", 1), :orders(["A"]), :unnamed), day: 5))
    == [(2, :surplus)]
  expect left_of(shipped(12, "GIN", substitute_for: "COLA")) == [(2, :surplus)]
  expect left_of(shipped(3, "CRATE", each(:line("A", 2), :unnamed))) == [(3, :crates)]
  expect left_of(shipped(3, "GIN", each(:orders(["A"]), :orders(["EMPTY"]), :unnamed)))
    == [(3, :not_ordered)]
  expect left_of(shipped(3, "COLA", day: 4)) == [(3, :not_ordered)]
  expect left_of(shipped(3, "GIN", each(:line("B", 1), :orders(["A", "B"]))))
    == [(3, :unknown_order("B"))]
  expect left_of(shipped(3, "COLA", :orders(["A"]), buyer: "BAR")) == [(3, :unknown_order("A"))]
  expect left_of(shipped(3, "COLA", :line("A", 2))) == [(3, :unknown_line("A", 2))]
}

test "goods for a deleted line fill no other, and crates keep their reason" {
  expect left_of(shipped(3, "COLA", :line("A", 3))) == [(3, :deleted_line("A", 3))]
  expect left_of(shipped(3, "COLA", :line("EMPTY", 3))) == [(3, :unknown_line("EMPTY", 3))]
  expect left_of(shipped(3, "CRATE", :line("A", 3))) == [(3, :crates)]
}

test "the first order that's missing or canceled is the reason for what the open ones don't take" {
  expect left_of(shipped(3, "COLA", each(:line("GONE", 1), :line("GONE", 9), :orders(["GONE"]))))
    == [(3, :canceled_order("GONE"))]
  expect left_of(shipped(12, "COLA", :orders(["GONE", "B", "A"]))) == [(2, :canceled_order("GONE"))]
  expect left_of(shipped(12, "COLA", :orders(["A", "B", "GONE"]))) == [(2, :unknown_order("B"))]
  expect left_of(shipped(3, "CRATE", :orders(["GONE"]))) == [(3, :crates)]
}
