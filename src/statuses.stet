// Where each order line stands, as the ledger has it.
import ./conversion { all_order_lines, are_lines_of }
import ./fields { Item }
import ./headings { Heading }
import ./interchange { Route }
import ./ledger { Credit, Ledger, credited_to }
import ./orders { Order }
import ./products { Catalog, Product }
import ./quantity { Count }

pub data OrderStatus { route: Route, heading: Heading, lines: List<LineStatus>, is_canceled: Bool }

pub data LineStatus {
  item: Item,
  product: Product,
  ordered: Count,
  owed: Count,  // Crates are never owed.
  deliveries: List<Delivery>,
}

pub data Delivery { notice: Text, bottles: Count, substitute: Product? }

pub fn LineStatus.delivered(self) -> Int { @deliveries.sum(delivery => delivery.bottles) }

pub fn LineStatus.substituted(self) -> Int {
  @deliveries.sum(delivery => if delivery.substitute is none { 0 } else { delivery.bottles })
}

// Returns the numbers of the notices that filled some of the line, each once.
pub fn LineStatus.notices(self) -> List<Text> {
  Set.of(@deliveries.map(delivery => delivery.notice)).keys()
}

// The ledger's lines are those of the orders, one after another.
pub fn statuses(orders: [Order], ledger: Ledger) -> List<OrderStatus> {
  proved require are_named_alike(orders, ledger)
  claim are_statuses_of(result, orders, ledger)
  claim every order in result {
    every line in order.lines { adds_up(line) }
  }

  var deliveries = deliveries_by_line(ledger)
  spec all_deliveries = deliveries
  var found = List<OrderStatus>(), start = 0
  for done, order in orders {
    invariant start == first_line(orders, done)
    invariant is_untouched_from(start, deliveries, all_deliveries)

    var lines = List<LineStatus>()
    for at, order_line in order.lines {
      invariant lines.size == at and every earlier, line in lines {
        line.item == order.lines[earlier].item
          and has_figures_of(line, ledger, start + earlier)
          and adds_up(line)
      }

      lines.push(
        line_status(order_line.item, ledger, start + at, replace(edit deliveries[start + at], []))
      )
    }

    found.push(OrderStatus {
      route: order.route,
      heading: order.heading,
      lines,
      is_canceled: order.is_canceled,
    })

    start += order.lines.size
  }

  found
}

spec fn is_untouched_from(start: Int, now: [List<Delivery>], before: [List<Delivery>]) -> Bool {
  now.size == before.size and every at, list in now { at < start or list == before[at] }
}

fn line_status(
  item: Item,
  ledger: Ledger,
  at: Size,
  take deliveries: List<Delivery>,
) -> LineStatus {
  line = ledger.lines[at]
  LineStatus {
    item,
    product: line.product,
    ordered: line.count,
    owed: if line.product.kind is :crate { 0 } else { ledger.owed[at] },
    deliveries,
  }
}

fn deliveries_by_line(ledger: Ledger) -> List<List<Delivery>> {
  claim result.size == ledger.lines.size
  claim every at, deliveries in result { deliveries == deliveries_to(ledger, ledger.credits, at) }
  claim every at, deliveries in result {
    deliveries.sum(delivery => delivery.bottles) + ledger.owed[at] == ledger.lines[at].count
  }

  claim every at, deliveries in result {
    if ledger.lines[at].product.kind is :crate { deliveries.is_empty() }
  }

  claim every deliveries in result {
    every delivery in deliveries { delivery.substitute?.kind is not some(:crate) }
  }

  var deliveries = List.filled(ledger.lines.size, List<Delivery>())
  for done, credit in ledger.credits {
    invariant every at, list in deliveries {
      list == deliveries_to(ledger, ledger.credits[..done], at)
    }

    invariant every at, list in deliveries {
      list.sum(delivery => delivery.bottles) == credited_to(ledger.credits[..done], at)
    }

    shipment = ledger.shipments[credit.shipment]
    deliveries[credit.line].push(Delivery {
      notice: shipment.notice,
      bottles: credit.bottles,
      substitute: if ledger.is_substitution(credit) { shipment.product } else { none },
    })
  }

  deliveries
}

// What's delivered and what's owed make up what was ordered, and no crate is part of either.
pub spec fn adds_up(line: LineStatus) -> Bool {
  if line.product.kind is :crate { return line.deliveries.is_empty() and line.owed == 0 }
  line.deliveries.sum(delivery => delivery.bottles) + line.owed == line.ordered
    and every delivery in line.deliveries { delivery.substitute?.kind is not some(:crate) }
}

pub spec fn are_statuses_of(found: [OrderStatus], orders: [Order], ledger: Ledger) -> Bool {
  found.size == orders.size and every at, order in orders {
    is_status_of(found[at], order, ledger, first_line(orders, at))
  }
}

// Where an order's lines start in the ledger.
spec fn first_line(orders: [Order], order: Int) -> Int {
  orders.first_items(order).sum(earlier => earlier.lines.size)
}

spec fn is_status_of(status: OrderStatus, order: Order, ledger: Ledger, start: Int) -> Bool {
  status.route == order.route
    and status.heading == order.heading
    and status.is_canceled == order.is_canceled
    and status.lines.size == order.lines.size
    and every at, line in status.lines {
      line.item == order.lines[at].item
        and is_named(ledger, start + at, order.heading, line.item)
        and has_figures_of(line, ledger, start + at)
    }
}

pub spec fn are_named_alike(orders: [Order], ledger: Ledger) -> Bool {
  every which, order in orders {
    every at, line in order.lines {
      is_named(ledger, first_line(orders, which) + at, order.heading, line.item)
    }
  }
}

spec fn is_named(ledger: Ledger, at: Int, order: Heading, item: Item) -> Bool {
  ledger.lines.get(at) is some(line)
    and line.buyer == order.buyer.id
    and line.order == order.number
    and line.number == item.number
}

spec fn has_figures_of(status: LineStatus, ledger: Ledger, at: Int) -> Bool {
  ledger.lines.get(at) is some(line)
    and status.product == line.product
    and status.ordered == line.count
    and (line.product.kind is :crate or status.owed == ledger.owed[at])
    and status.deliveries == deliveries_to(ledger, ledger.credits, at)
}

spec fn deliveries_to(ledger: Ledger, credits: [Credit], line: Int) -> [Delivery] {
  credits.filter(credit => credit.line == line).map(credit => delivery_for(ledger, credit))
}

spec fn delivery_for(ledger: Ledger, credit: Credit) -> Delivery {
  (some(shipment), some(line)) = (
    ledger.shipments.get(credit.shipment),
    ledger.lines.get(credit.line),
  ) else return Delivery { notice: "", bottles: 0, substitute: none }
  is_as_ordered = shipment.product.code == line.product.code
  Delivery {
    notice: shipment.notice,
    bottles: credit.bottles,
    substitute: if is_as_ordered { none } else { shipment.product },
  }
}

// The ledger's lines were made from these orders, so each is where `statuses` looks for it.
pub proof fn lines_are_in_place(orders: [Order], ledger: Ledger, catalog: Catalog) {
  require are_lines_of(ledger.lines, orders, catalog)
  claim are_named_alike(orders, ledger)

  prove every which in 0..orders.size {
    every at, line in orders[which].lines {
      all_order_lines(orders).get(first_line(orders, which) + at) == (orders[which].heading, line)
    }
  } by {
    starts_at_first_line(orders, which)
  }
}

proof fn starts_at_first_line(orders: [Order], which: Int) {
  require 0 <= which < orders.size
  claim every at, line in orders[which].lines {
    all_order_lines(orders).get(first_line(orders, which) + at) == (orders[which].heading, line)
  }

  prove orders == orders[..which] + [orders[which]] + orders[which + 1..]
  prove all_order_lines(orders)
    == all_order_lines(orders[..which])
      + all_order_lines([orders[which]])
      + all_order_lines(orders[which + 1..])
  prove all_order_lines(orders[..which]).size == first_line(orders, which)
}
