// Assigns shipped goods to order lines. Goods that name a line go first, and the rest are matched
// by product.
import ./ledger { Ledger, Line, Shipment, fits }

part proofs/matching

// Ties are settled by the order of the two lists. No two lines may have the same buyer, order and
// number.
pub fn assign(take lines: List<Line>, take shipments: List<Shipment>) -> Ledger {
  claim result.lines == old lines and result.shipments == old shipments
  claim all_that_fits_is_credited(result)
  claim goods_took_turns(result)

  var ledger = Ledger(lines, shipments)
  positions = line_positions(ledger.lines)

  // The ordered product goes first, so that a substitute only fills a real gap.
  fill_named_lines(edit ledger, positions, allows_substitutes: false)
  fill_named_lines(edit ledger, positions, allows_substitutes: true)
  fill_by_product(edit ledger)
  ledger
}

// No line is short while goods that fit it are left over.
pub spec fn all_that_fits_is_credited(ledger: Ledger) -> Bool {
  every shipment in 0..ledger.shipments.size { has_had_turn(ledger, shipment) }
}

spec fn has_had_turn(ledger: Ledger, shipment: Int) -> Bool {
  every at, line in ledger.lines {
    if fits(ledger.shipments[shipment], line) { ledger.left[shipment] == 0 or ledger.owed[at] == 0 }
  }
}

// A line only gets goods once all that fit it and go before them are credited.
pub spec fn goods_took_turns(ledger: Ledger) -> Bool {
  every credit in ledger.credits {
    every at in 0..ledger.shipments.size {
      if goes_before(ledger.shipments, at, credit.shipment, ledger.lines[credit.line]) {
        ledger.left[at] == 0
      }
    }
  }
}

spec fn goes_before(shipments: [Shipment], a: Int, b: Int, line: Line) -> Bool {
  (first, second) = (round_of(shipments[a], line), round_of(shipments[b], line))
  fits(shipments[a], line) and (first < second or (first == second and a < b))
}

// Goods name a line, one order, several orders or nothing. Substitutes follow each of those.
spec fn round_of(shipment: Shipment, line: Line) -> Int {
  round = match shipment.reference {
    :line(_, _) => 0
    :orders(orders) => if orders.size == 1 { 2 } else { 4 }
    :unnamed => 6
  }

  if shipment.product.code == line.product.code { round } else { round + 1 }
}

data LineName { buyer: Text, order: Text, number: Int }

fn name_of(line: Line) -> LineName {
  LineName { buyer: line.buyer, order: line.order, number: line.number }
}

spec fn finds_all(positions: Map<LineName, Size>, lines: [Line]) -> Bool {
  every at, line in lines { positions.get(name_of(line)) == at }
}

fn line_positions(lines: [Line]) -> Map<LineName, Size> {
  claim finds_all(result, lines)

  var positions = Map<LineName, Size>()
  for at, line in lines {
    if positions.has(name_of(line)) {
      panic("repeated orders and lines are dealt with as they're read")
    }

    positions[name_of(line)] = at
  }

  positions
}

fn fill_named_lines(edit ledger: Ledger, positions: Map<LineName, Size>, allows_substitutes: Bool) {
  spec round = if allows_substitutes { 1 } else { 0 }
  proved require finds_all(positions, ledger.lines) and has_reached(ledger, round, 0)
  claim only_fills(old ledger, ledger) and has_reached(ledger, round + 1, 0)

  for at in 0..ledger.shipments.size {
    invariant only_fills(old ledger, ledger) and has_reached(ledger, round, at)

    shipment = ledger.shipments[at]
    :line(order, number) = shipment.reference else continue
    line = positions.get(LineName { buyer: shipment.buyer, order, number }) else continue
    if allows_substitutes or shipment.product.code == ledger.lines[line].product.code {
      ledger.credit(at, line)
    }
  }
}

// A buyer's lines for one product, in one order or in any.
data Demand { buyer: Text, order: Text?, code: Text }

fn fill_by_product(edit ledger: Ledger) {
  proved require is_past_named_lines(ledger)
  claim only_fills(old ledger, ledger)
  claim all_that_fits_is_credited(ledger) and goods_took_turns(ledger)

  var queues = waiting_lines(ledger.lines)
  turns = in_turn(ledger.shipments)
  for turn, at in turns {
    invariant only_fills(old ledger, ledger) and are_waiting(ledger, queues)
    invariant is_past_named_lines(ledger)
    invariant every done in 0..turn { has_had_turn(ledger, turns[done]) }

    fill_demands(edit ledger, at, edit queues)
  }
}

// Returns the shipments' positions, in the order that they're matched by product.
fn in_turn(shipments: [Shipment]) -> List<Size> {
  claim every at in result { at < shipments.size }
  claim every at in 0..shipments.size { result.has(at) }
  claim every i, a in result {
    every j, b in result {
      if rank(shipments[a]) < rank(shipments[b])
          or (rank(shipments[a]) == rank(shipments[b]) and a < b) {
        i < j
      }
    }
  }

  List.filled_by(shipments.size, at => Size(at)).sorted_by(at => rank(shipments[at]))
}

// One order's lines wait as they're listed, but goods that name nothing get the oldest first.
fn waiting_lines(lines: [Line]) -> Map<Demand, Deque<Size>> {
  claim holds_first(result, lines, lines.size)
  claim every demand, queue in result { is_in_order(queue.items(), lines, demand) }

  var queues = lines_by_demand(lines)
  for demand, edit queue in queues {
    if demand.order is none { queue = Deque.of(oldest_first(queue.into_list(), lines)) }
  }

  queues
}

fn oldest_first(positions: [Size], lines: [Line]) -> List<Size> {
  proved require every at in positions { at < lines.size }
  claim is_permutation(result, positions)
  claim every later, at in result {
    every earlier in 0..later { lines[result[earlier]].ordered_at <= lines[at].ordered_at }
  }

  positions.sorted_by(at => lines[at].ordered_at)
}

fn lines_by_demand(lines: [Line]) -> Map<Demand, Deque<Size>> {
  claim holds_first(result, lines, lines.size)

  var queues = Map<Demand, Deque<Size>>()
  for at, line in lines {
    invariant holds_first(queues, lines, at)

    if line.product.kind is :crate { continue }

    in_any_order = Demand { buyer: line.buyer, order: none, code: line.product.code }
    in_own_order = Demand { ..in_any_order, order: line.order }

    queues.get_or_insert(in_own_order, Deque()).push_back(at)
    queues.get_or_insert(in_any_order, Deque()).push_back(at)
  }

  queues
}

// Credits a shipment to all of the lines for its product that it may fill.
fn fill_demands(edit ledger: Ledger, shipment: Size, edit queues: Map<Demand, Deque<Size>>) {
  proved require is_next(ledger, shipment) and are_waiting(ledger, queues)
  proved require is_past_named_lines(ledger)
  claim only_fills(old ledger, ledger) and are_waiting(ledger, queues)
  claim goods_took_turns(ledger) and has_had_turn(ledger, shipment)

  demands = demands_met_by(ledger.shipments[shipment])
  for at, demand in demands {
    invariant only_fills(old ledger, ledger) and are_waiting(ledger, queues)
    invariant is_next(ledger, shipment)
    invariant every done in 0..at { has_met(ledger, shipment, demands[done]) }

    if edit queues.get(demand) is some(queue) {
      fill_queue(edit ledger, shipment, edit queue, proof_only(demand))
    }
  }

  // A line that the goods fit is in one of their demands, or else they name it.
  spec goods = ledger.shipments[shipment]
  prove every line in ledger.lines {
    if fits(goods, line) and goods.reference is not :line(_, _) {
      demands.has(demand_for(goods, line)) and is_in(line, demand_for(goods, line))
    }
  }
}

// Credits a shipment to the lines at the front of the queue, and drops those that are full.
fn fill_queue(
  edit ledger: Ledger,
  shipment: Size,
  edit queue: Deque<Size>,
  demand: ProofOnly<Demand>,
) {
  proved require is_next(ledger, shipment) and may_meet(ledger.shipments[shipment], demand)
  proved require is_queue_for(ledger, demand, queue.items())
  claim only_fills(old ledger, ledger) and is_next(ledger, shipment)
  claim is_queue_for(ledger, demand, queue.items()) and has_met(ledger, shipment, demand)

  while queue.first() is some(line) {
    invariant only_fills(old ledger, ledger) and is_next(ledger, shipment)
    invariant is_queue_for(ledger, demand, queue.items())

    ledger.credit(shipment, line)

    // Either the goods ran out, or they left before this line and all later ones were ordered.
    if ledger.owed[line] > 0 { return }
    _ = queue.pop_front()
  }
}

// The more closely goods say what they're for, the earlier they go. Substitutes go after their
// peers.
fn rank(shipment: Shipment) -> (Int, Bool) {
  vagueness = match shipment.reference {
    :line(_, _) => 0
    :orders(orders) => if orders.size == 1 { 1 } else { 2 }
    :unnamed => 3
  }

  (vagueness, shipment.meant_for() != shipment.product.code)
}

fn demands_met_by(shipment: Shipment) -> List<Demand> {
  claim every demand in result { may_meet(shipment, demand) }
  claim every demand: Demand {
    if may_meet(shipment, demand) { result.has(demand) }
  }

  in_any_order = Demand { buyer: shipment.buyer, order: none, code: shipment.meant_for() }
  match shipment.reference {
    :line(_, _) => []
    :orders(orders) => orders.map(order => Demand { ..in_any_order, order })
    :unnamed => [in_any_order]
  }
}
