import ./goods { ordered, shipped }
import ./references { Reference }

test "several trucks fill one order" {
  ledger =
    assign([ordered(100, "COLA")], [shipped(60, "COLA", :orders(["A"])), shipped(30, "COLA")])
  expect ledger.owed == [10] and ledger.left == [0, 0]
}

test "a named line comes first, even from a later truck" {
  lines = [ordered(10, "COLA"), ordered(10, "COLA", number: 2)]
  ledger = assign(lines, [
    shipped(10, "COLA", :orders(["A"])),
    shipped(10, each("COLA", "GIN"), :line("A", 1)),
  ])
  expect ledger.credits.map(credit => (credit.shipment, credit.line)) == [(1, 0), (0, 1)]
}

test "a named order comes before goods that name none" {
  lines = [ordered(10, "COLA"), ordered(10, "COLA", "B")]
  expect assign(lines, [shipped(10, "COLA"), shipped(10, "COLA", :orders(["A"]))]).owed == [0, 0]
}

test "one named order comes before several, and its substitutes before goods that name none" {
  lines = [ordered(10, "COLA"), ordered(10, "COLA", "B")]
  first = shipped(10, "COLA", each(:orders(["A", "B"]), :unnamed))
  ledger = assign(lines, [first, shipped(10, "GIN", :orders(["A"]), "COLA")])
  expect ledger.credits.map(credit => (credit.shipment, credit.line)) == [(1, 0), (0, 1)]
}

test "too much for a named line or order doesn't spill over" {
  lines = [ordered(10, "COLA"), ordered(10, "COLA", "B")]
  ledger = assign(lines, [shipped(15, "COLA", each(:line("A", 1), :orders(["A"])))])
  expect ledger.owed == [0, 10] and ledger.left == [5]
}

test "a substitute only fills the gap that the ordered product leaves" {
  reference: Reference = each(:line("A", 1), :orders(["A"]), :unnamed)
  shipments = [shipped(5, "GIN", reference, "COLA"), shipped(8, "COLA", reference)]
  expect assign([ordered(10, "COLA")], shipments).left == [3, 0]
}

test "goods that name nothing go by the lines' own times, and those that name an order don't" {
  second = ordered(10, "COLA", number: 2, day: 3)
  lines = [
    Line { ..second, number: 1, ordered_at: second.ordered_at + 1s },
    second,
    ordered(10, "COLA", "B", day: 2),
    ordered(10, "COLA", "B", number: 2, day: 3),
  ]
  expect assign(lines, [shipped(25, "COLA")]).owed == [10, 0, 0, 5]
  expect assign(lines, [shipped(25, "COLA", day: 2)]).owed == [10, 10, 0, 10]
  expect assign(lines, [shipped(15, "COLA", :orders(["A"]), day: 2)]).owed == [0, 5, 10, 10]
}

type Code = cola | gin | crate
type OrderName = a | b
type Small = Int where 0 <= it <= 4
type Aim = line(OrderName, Small) | order(OrderName) | both(first: OrderName) | nothing
data Wanted { order: OrderName, code: Code, count: Small, days_later: Small, is_other_buyer: Bool }

data Sent {
  aim: Aim,
  code: Code,
  count: Small,
  instead_of: Code?,
  day: Small,
  is_other_buyer: Bool,
}

fn Code.spelled(self) -> Text { @name.upper_ascii() }

fn buyer_name(is_other: Bool) -> Str {
  if is_other { "OTHER" } else { "SHOP" }
}

fn lines_for(wanted: [Wanted]) -> List<Line> {
  var lines = List<Line>()
  for each_line in wanted.sorted_by(line => Int(line.order)) {
    (order, buyer) = (each_line.order.name, buyer_name(each_line.is_other_buyer))
    number = lines.count(line => line.order == order and line.buyer == buyer)
    day = 2 + Int(each_line.order)
    placed = ordered(each_line.count, each_line.code.spelled(), order, number, day, buyer)
    lines.push(Line { ..placed, ordered_at: placed.ordered_at + 24h * each_line.days_later })
  }

  lines
}

fn shipment_for(sent: Sent) -> Shipment {
  reference: Reference = match sent.aim {
    :line(order, number) => :line(order.name, number)
    :order(order) => :orders([order.name])
    :both(first) => :orders(if first is :a { ["a", "b"] } else { ["b", "a"] })
    :nothing => :unnamed
  }

  shipped(
    sent.count,
    sent.code.spelled(),
    reference,
    sent.instead_of.map(code => code.spelled()),
    1 + sent.day,
    buyer_name(sent.is_other_buyer),
  )
}

// Returns the round in which a bottle may go to the line, and the line's place in that round.
fn model_turn(sent: Shipment, line: Line) -> (Int, Int)? {
  if sent.buyer != line.buyer or sent.product.code == "CRATE" or line.product.code == "CRATE" {
    return none
  }

  late = if sent.product.code == line.product.code { 0 } else { 1 }
  is_match = (sent.substitute_for else sent.product.code) == line.product.code
  is_newer = line.day() > line.order_day and line.day() > sent.day
  match sent.reference {
    :line(_, _) if is_newer and late == 1 and not is_match => none
    :line(order, number) if order == line.order and number == line.number => (late, 0)
    :orders(orders) if is_match => (2 * orders.size + late, try orders.find(line.order))
    :unnamed if is_match and sent.day >= line.day() => (6 + late, line.ordered_at.seconds())
    else => none
  }
}

// Moves one bottle at a time, always for the best pair that's still open.
fn model(lines: [Line], shipments: [Shipment]) -> Map<(Int, Int), Int> {
  var owed = lines.map(line => Int(line.count)), left = shipments.map(sent => Int(sent.count))
  var moved = Map<(Int, Int), Int>()
  loop {
    var open = List<(Int, Int, Int, Int)>()
    for from, sent in shipments {
      for to, line in lines {
        if left[from] > 0 and owed[to] > 0 and model_turn(sent, line) is some((round, place)) {
          open.push((round, from, place, to))
        }
      }
    }

    (_, from, _, to) = open.min() else return moved
    left[from] -= 1
    owed[to] -= 1
    moved.increment((from, to))
  }
}

test "matching agrees with a bottle-by-bottle model" (wanted: List<Wanted>, sent: List<Sent>) {
  lines = lines_for(wanted)
  shipments = sent.sorted_by(one => Int(one.day)).map(one => shipment_for(one))
  credits = assign(lines, shipments).credits
  expect Map.of(credits, credit => ((Int(credit.shipment), Int(credit.line)), Int(credit.bottles)))
    == model(lines, shipments)
}
