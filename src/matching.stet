// Assigns shipped goods to order lines. Goods that name a line go first, and the rest are matched
// by product.
import ./ledger { Ledger, Line, Shipment }

// Both lists have to be oldest first, since that's how ties are settled.
pub fn assign(take lines: List<Line>, take shipments: List<Shipment>) -> Ledger {
  var ledger = Ledger(lines, shipments)
  fill_named_lines(edit ledger)
  fill_by_product(edit ledger)
  ledger
}

data LineName { buyer: Text, order: Text, number: Int }

fn fill_named_lines(edit ledger: Ledger) {
  var positions = Map<LineName, Size>()
  for at, line in ledger.lines {
    positions[LineName { buyer: line.buyer, order: line.order, number: line.number }] = at
  }

  // The ordered product goes first, so that a substitute only fills a real gap.
  for allows_substitutes in [false, true] {
    for at in 0..ledger.shipments.size {
      shipment = ledger.shipments[at]
      :line(order, number) = shipment.reference else continue
      line = positions.get(LineName { buyer: shipment.buyer, order, number }) else continue
      if allows_substitutes or shipment.product.code == ledger.lines[line].product.code {
        ledger.credit(at, line)
      }
    }
  }
}

// A buyer's lines for one product, in one order or in any.
data Demand { buyer: Text, order: Text?, code: Text }

fn fill_by_product(edit ledger: Ledger) {
  var queues = Map<Demand, Deque<Size>>()
  for at, line in ledger.lines {
    for order in [some(line.order), none] {
      queues.get_or_insert(Demand { buyer: line.buyer, order, code: line.product.code }, Deque())
        .push_back(at)
    }
  }

  turns =
    List.filled_by(ledger.shipments.size, at => at).sorted_by(at => rank(ledger.shipments[at]))
  for at in turns {
    for demand in demands_met_by(ledger.shipments[at]) {
      edit queue = queues.get(demand) else continue
      while queue.first() is some(line) {
        ledger.credit(at, line)

        // Either the goods ran out, or they left before this line and all later ones were ordered.
        if ledger.owed[line] > 0 { break }
        _ = queue.pop_front()
      }
    }
  }
}

// The more closely goods say what they're for, the earlier they go. Substitutes go after their
// peers.
fn rank(shipment: Shipment) -> (Int, Bool) {
  vagueness = match shipment.reference {
    :line(_, _) => 0
    :orders(orders) => if orders.size == 1 { 1 } else { 2 }
    :unnamed => 3
  }

  (vagueness, shipment.meant_for() != shipment.product.code)
}

fn demands_met_by(shipment: Shipment) -> List<Demand> {
  in_any_order = Demand { buyer: shipment.buyer, order: none, code: shipment.meant_for() }
  match shipment.reference {
    :line(_, _) => []
    :orders(orders) => orders.map(order => Demand { ..in_any_order, order })
    :unnamed => [in_any_order]
  }
}
