// Compares an inbox's orders with its notices, and says where each order stands.
import time
import ./fields { Heading, Item }
import ./inbox { Inbox }
import ./interchange { Route }
import ./ledger { Ledger, Line, Shipment }
import ./leftovers { Leftover, leftovers }
import ./matching
import ./notices { Notice }
import ./orders { Order }
import ./products { Catalog, Product }
import ./quantity { Count, Quantity }
import ./revisions { Fate }

pub data Statement {
  orders: List<OrderStatus>,
  leftovers: List<Leftover>,
  superseded: List<Superseded>,
  as_of: Moment,  // the time of the latest message
}

// A notice that doesn't count, and the one that has the last word instead.
pub data Superseded { notice: Heading, by: Heading, is_canceled: Bool }

pub data OrderStatus { route: Route, heading: Heading, lines: List<LineStatus> }

pub data LineStatus {
  item: Item,
  product: Product,
  ordered: Count,
  owed: Count,  // Crates are never owed.
  deliveries: List<Delivery>,
}

pub data Delivery { notice: Text, bottles: Count, substitute: Product? }

pub fn LineStatus.delivered(self) -> Int { @deliveries.sum(delivery => delivery.bottles) }

pub fn LineStatus.substituted(self) -> Int {
  @deliveries.sum(delivery => if delivery.substitute is none { 0 } else { delivery.bottles })
}

// Returns the numbers of the notices that filled some of the line, each once.
pub fn LineStatus.notices(self) -> List<Text> {
  Set.of(@deliveries.map(delivery => delivery.notice)).keys()
}

pub fn reconcile(catalog: Catalog, inbox: Inbox) -> Statement {
  var orders = inbox.orders.values()
  orders.sort_by(order => turn(order.heading))
  for edit order in orders { order.lines.sort_by(line => line.item.number) }

  // Only notices that count are converted, so a replacement can mend a wrong product or quantity.
  fates = revisions.fates(inbox.notices)
  var counted = List<read Notice>()
  for at, notice in inbox.notices {
    if fates[at] is :counts { counted.push(notice) }
  }

  counted.sort_by(notice => turn(notice.heading))

  ledger = matching.assign(
    ordered_lines(orders, catalog),
    counted.flat_map(notice => shipments_of(notice, catalog)),
  )

  Statement {
    orders: statuses(orders, ledger),
    leftovers: leftovers(ledger, inbox.orders.keys()),
    superseded: superseded(inbox.notices, fates),
    as_of: latest_time(inbox),
  }
}

// With no messages there are no responses to date, so any time will do.
fn latest_time(inbox: Inbox) -> Moment {
  times = inbox.orders.map((_, order) => order.heading.issued)
    + inbox.notices.map(notice => notice.heading.issued)
  times.max() else Moment.epoch()
}

// Documents are taken oldest first, and ties never depend on the order of the files.
fn turn(heading: Heading) -> (Moment, Str, Str, Str) {
  (heading.issued, heading.number, heading.buyer.id, heading.supplier.id)
}

fn superseded(notices: [Notice], fates: [Fate]) -> List<Superseded> {
  var found = List<Superseded>()
  for at, fate in fates {
    :superseded(by) = fate else continue
    found.push(Superseded {
      notice: notices[at].heading,
      by: notices[by].heading,
      is_canceled: fates[by] is :cancels,
    })
  }

  found.sort_by(one => turn(one.notice))
  found.dedup()
  found
}

fn convert(catalog: Catalog, document: Str, item: Item, quantity: Quantity) -> (Product, Count) {
  {
    product = catalog.find(item.code)
    (product, product.count(quantity))
  } catch problem {
    fail problem.inside("{document}, line {item.number}")
  }
}

fn ordered_lines(orders: [Order], catalog: Catalog) -> List<Line> {
  proved require every later, order in orders {
    every earlier in 0..later { orders[earlier].heading.issued <= order.heading.issued }
  }

  claim if succeeds { matching.is_oldest_first(result) }

  var lines = List<Line>()
  for at, order in orders {
    invariant every line in lines {
      at > 0 and line.day <= time.date(orders[at - 1].heading.issued)
    }

    lines.append(lines_of(order, catalog))
  }

  lines
}

fn lines_of(order: Order, catalog: Catalog) -> List<Line> {
  claim if succeeds {
    every line in result { line.day == time.date(order.heading.issued) }
  }

  heading = order.heading
  document = "order {heading.number}"
  order.lines.map(line => {
    (product, count) = convert(catalog, document, line.item, line.quantity)
    Line {
      buyer: heading.buyer.id,
      order: heading.number,
      number: line.item.number,
      day: time.date(heading.issued),
      product,
      count,
    }
  })
}

fn shipments_of(notice: Notice, catalog: Catalog) -> List<Shipment> {
  heading = notice.heading
  document = "notice {heading.number}"
  notice.lines().map(line => {
    (product, count) = convert(catalog, document, line.item, line.quantity)
    Shipment {
      buyer: heading.buyer.id,
      notice: heading.number,
      number: line.item.number,
      day: time.date(heading.issued),
      product,
      count,
      reference: line.reference,
      substitute_for: line.substitute_for,
    }
  })
}

// The ledger's lines are those of the orders, one after another.
fn statuses(orders: [Order], ledger: Ledger) -> List<OrderStatus> {
  var deliveries = List.filled(ledger.lines.size, List<Delivery>())
  for credit in ledger.credits {
    shipment = ledger.shipments[credit.shipment]
    deliveries[credit.line].push(Delivery {
      notice: shipment.notice,
      bottles: credit.bottles,
      substitute: if ledger.is_substitution(credit) { shipment.product } else { none },
    })
  }

  var found = List<OrderStatus>(), at = 0
  for order in orders {
    var lines = List<LineStatus>()
    for order_line in order.lines {
      line = ledger.lines[at]
      lines.push(LineStatus {
        item: order_line.item,
        product: line.product,
        ordered: line.count,
        owed: if line.product.kind is :crate { 0 } else { ledger.owed[at] },
        deliveries: replace(edit deliveries[at], []),
      })

      at += 1
    }

    found.push(OrderStatus { route: order.route, heading: order.heading, lines })
  }

  found
}
