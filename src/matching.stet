// Assigns shipped goods to order lines. Goods that name a line go first, and the rest are matched
// by product.
import ./ledger { Ledger, Line, Shipment }

// Both lists have to be oldest first, since that's how ties are settled. No two lines may have the
// same buyer, order and number.
pub fn assign(take lines: List<Line>, take shipments: List<Shipment>) -> Ledger {
  claim result.lines == old lines and result.shipments == old shipments
  claim named_lines_are_served(result)
  claim named_goods_came_first(result)

  var ledger = Ledger(lines, shipments)
  positions = line_positions(ledger.lines)

  // The ordered product goes first, so that a substitute only fills a real gap.
  fill_named_lines(edit ledger, positions, allows_substitutes: false)
  fill_named_lines(edit ledger, positions, allows_substitutes: true)
  fill_by_product(edit ledger)
  ledger
}

spec fn is_drink_for(shipment: Shipment, line: Line) -> Bool {
  shipment.reference is :line(order, number)
    and shipment.buyer == line.buyer
    and order == line.order
    and number == line.number
    and shipment.product.kind is :drink
    and line.product.kind is :drink
}

spec fn is_served(ledger: Ledger, shipment: Int) -> Bool {
  every at, line in ledger.lines {
    if is_drink_for(ledger.shipments[shipment], line) {
      ledger.left[shipment] == 0 or ledger.owed[at] == 0
    }
  }
}

// Drinks that name a line are only left over if that line is full.
spec fn named_lines_are_served(ledger: Ledger) -> Bool {
  every shipment in 0..ledger.shipments.size { is_served(ledger, shipment) }
}

// A line only gets a product match if all of the drinks that name it were credited.
spec fn named_goods_came_first(ledger: Ledger) -> Bool {
  every credit in ledger.credits {
    ledger.shipments[credit.shipment].reference is :line(_, _)
      or every at, shipment in ledger.shipments {
        if is_drink_for(shipment, ledger.lines[credit.line]) { ledger.left[at] == 0 }
      }
  }
}

spec fn has_no_product_match(ledger: Ledger) -> Bool {
  every credit in ledger.credits { ledger.shipments[credit.shipment].reference is :line(_, _) }
}

spec fn has_same_goods(a: Ledger, b: Ledger) -> Bool {
  a.lines == b.lines and a.shipments == b.shipments
}

data LineName { buyer: Text, order: Text, number: Int }

fn name_of(line: Line) -> LineName {
  LineName { buyer: line.buyer, order: line.order, number: line.number }
}

spec fn finds_all(positions: Map<LineName, Size>, lines: [Line]) -> Bool {
  every at, line in lines { positions.get(name_of(line)) == at }
}

fn line_positions(lines: [Line]) -> Map<LineName, Size> {
  claim finds_all(result, lines)

  var positions = Map<LineName, Size>()
  for at, line in lines {
    if positions.has(name_of(line)) {
      panic("repeated orders and lines are dealt with as they're read")
    }

    positions[name_of(line)] = at
  }

  positions
}

fn fill_named_lines(edit ledger: Ledger, positions: Map<LineName, Size>, allows_substitutes: Bool) {
  proved require finds_all(positions, ledger.lines) and has_no_product_match(ledger)
  claim has_same_goods(ledger, old ledger) and has_no_product_match(ledger)
  claim if allows_substitutes { named_lines_are_served(ledger) }

  for at in 0..ledger.shipments.size {
    invariant has_same_goods(ledger, old ledger) and has_no_product_match(ledger)
    invariant if allows_substitutes {
      every done in 0..at { is_served(ledger, done) }
    }

    shipment = ledger.shipments[at]
    :line(order, number) = shipment.reference else continue
    line = positions.get(LineName { buyer: shipment.buyer, order, number }) else continue
    if allows_substitutes or shipment.product.code == ledger.lines[line].product.code {
      ledger.credit(at, line)
    }
  }
}

// A buyer's lines for one product, in one order or in any.
data Demand { buyer: Text, order: Text?, code: Text }

spec fn keeps_priority(ledger: Ledger) -> Bool {
  named_lines_are_served(ledger) and named_goods_came_first(ledger)
}

fn fill_by_product(edit ledger: Ledger) {
  proved require keeps_priority(ledger)
  claim has_same_goods(ledger, old ledger) and keeps_priority(ledger)

  var queues = waiting_lines(ledger.lines)
  turns =
    List.filled_by(ledger.shipments.size, at => at).sorted_by(at => rank(ledger.shipments[at]))
  for at in turns {
    for demand in demands_met_by(ledger.shipments[at]) {
      if edit queues.get(demand) is some(queue) { fill_queue(edit ledger, at, edit queue) }
    }
  }
}

fn waiting_lines(lines: [Line]) -> Map<Demand, Deque<Size>> {
  var queues = Map<Demand, Deque<Size>>()
  for at, line in lines {
    for order in [some(line.order), none] {
      demand = Demand { buyer: line.buyer, order, code: line.product.code }
      queues.get_or_insert(demand, Deque()).push_back(at)
    }
  }

  queues
}

// Credits a shipment to the lines at the front of the queue, and drops those that are full.
fn fill_queue(edit ledger: Ledger, shipment: Size, edit queue: Deque<Size>) {
  proved require keeps_priority(ledger)
  claim has_same_goods(ledger, old ledger) and keeps_priority(ledger)

  while queue.first() is some(line) {
    invariant has_same_goods(ledger, old ledger) and keeps_priority(ledger)

    ledger.credit(shipment, line)

    // Either the goods ran out, or they left before this line and all later ones were ordered.
    if ledger.owed[line] > 0 { return }
    _ = queue.pop_front()
  }
}

// The more closely goods say what they're for, the earlier they go. Substitutes go after their
// peers.
fn rank(shipment: Shipment) -> (Int, Bool) {
  vagueness = match shipment.reference {
    :line(_, _) => 0
    :orders(orders) => if orders.size == 1 { 1 } else { 2 }
    :unnamed => 3
  }

  (vagueness, shipment.meant_for() != shipment.product.code)
}

fn demands_met_by(shipment: Shipment) -> List<Demand> {
  in_any_order = Demand { buyer: shipment.buyer, order: none, code: shipment.meant_for() }
  match shipment.reference {
    :line(_, _) => []
    :orders(orders) => orders.map(order => Demand { ..in_any_order, order })
    :unnamed => [in_any_order]
  }
}
