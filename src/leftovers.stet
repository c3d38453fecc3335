// Explains the shipped goods that no order line was credited with.
import time { Date }
import ./ledger { Ledger, Shipment }
import ./orders { Order, OrderKey }
import ./quantity { Count }

pub type Reason =
  | crates
  | surplus
  | not_ordered
  | unknown_order(Text)
  | canceled_order(Text)
  | unknown_line(order: Text, number: Int)
  | deleted_line(order: Text, number: Int)
  | amended_line(order: Text, number: Int)

pub data Leftover { shipment: Shipment, count: Count, reason: Reason }

// What the buyers asked for. Each key starts with the buyer.
data Requests {
  is_canceled: Map<OrderKey, Bool>,  // for each order
  deleted_lines: Set<(Text, Text, Int)>,
  drink_lines: Map<(Text, Text, Int), Size>,  // their positions in the ledger
  order_codes: Set<(Text, Text, Text)>,
  first_ordered: Map<(Text, Text), Date>,
}

// The orders are needed too, since the ledger only has their final lines.
pub fn leftovers(ledger: Ledger, orders: [Order]) -> List<Leftover> {
  claim are_leftovers_of(result, ledger)

  requests = Requests.of(ledger, orders)
  var found = List<Leftover>()
  for at, shipment in ledger.shipments {
    count = ledger.left[at]
    if count > 0 {
      found.push(Leftover { shipment, count, reason: requests.reason_for(shipment, ledger) })
    }
  }

  found
}

// Each shipment that isn't all credited is listed once, with what's left of it.
pub spec fn are_leftovers_of(found: [Leftover], ledger: Ledger) -> Bool {
  lists_first(found, ledger, ledger.shipments.size)
}

spec fn lists_first(found: [Leftover], ledger: Ledger, count: Int) -> Bool {
  positions = range_list(0, count).filter(at => (ledger.left.get(at) else 0) > 0)
  found.size == positions.size and every at, leftover in found {
    ledger.shipments.get(positions[at]) == leftover.shipment
      and ledger.left.get(positions[at]) == leftover.count
  }
}

fn Requests.of(ledger: Ledger, orders: [Order]) -> Requests {
  var requests = Requests {
    is_canceled: Map.of(orders, order => (order.key(), order.is_canceled)),
    deleted_lines: Set(),
    drink_lines: Map(),
    order_codes: Set(),
    first_ordered: Map(),
  }

  for order in orders {
    for number in order.deleted {
      requests.deleted_lines.add((order.heading.buyer.id, order.heading.number, number))
    }
  }

  for at, line in ledger.lines {
    if line.product.kind is :crate { continue }
    requests.drink_lines[(line.buyer, line.order, line.number)] = at
    requests.order_codes.add((line.buyer, line.order, line.product.code))
    day = line.day()
    edit first = requests.first_ordered.get_or_insert((line.buyer, line.product.code), day)
    if day < first { first = day }
  }

  requests
}

fn Requests.reason_for(self, shipment: Shipment, ledger: Ledger) -> Reason {
  if shipment.product.kind is :crate { return :crates }

  buyer = shipment.buyer
  code: Text = shipment.meant_for()
  was_ordered = match shipment.reference {
    :line(order, number) => {
      if @why_not_open(buyer, order) is some(reason) { return reason }
      if @deleted_lines.has((buyer, order, number)) { return :deleted_line(order, number) }
      at = @drink_lines.get((buyer, order, number)) else return :unknown_line(order, number)
      if not shipment.may_fill(ledger.lines[at]) { return :amended_line(order, number) }
      true
    }
    :orders(orders) => {
      for order in orders {
        if @why_not_open(buyer, order) is some(reason) { return reason }
      }

      orders.any(order => @order_codes.has((buyer, order, code)))
    }
    :unnamed => @first_ordered.get((buyer, code)) is some(day) and day <= shipment.day
  }

  if was_ordered { :surplus } else { :not_ordered }
}

fn Requests.why_not_open(self, buyer: Str, order: Str) -> Reason? {
  is_canceled = @is_canceled.get((buyer, order)) else return :unknown_order(order)
  if is_canceled { :canceled_order(order) } else { none }
}
