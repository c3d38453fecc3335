// Compares an inbox's orders with its notices, and says where each order stands.
import ./conversion
import ./fields { Heading, Item }
import ./inbox { Inbox }
import ./interchange { Route }
import ./ledger { Ledger }
import ./leftovers { Leftover, leftovers }
import ./matching
import ./notices { Notice }
import ./orders { Order }
import ./products { Catalog, Product }
import ./quantity { Count }
import ./revisions { Fate }

pub data Statement {
  orders: List<OrderStatus>,
  leftovers: List<Leftover>,
  superseded: List<Superseded>,
  as_of: Moment,  // the time of the latest message
}

// A notice that doesn't count, and the one that has the last word instead.
pub data Superseded { notice: Heading, by: Heading, is_canceled: Bool }

pub data OrderStatus { route: Route, heading: Heading, lines: List<LineStatus> }

pub data LineStatus {
  item: Item,
  product: Product,
  ordered: Count,
  owed: Count,  // Crates are never owed.
  deliveries: List<Delivery>,
}

pub data Delivery { notice: Text, bottles: Count, substitute: Product? }

pub fn LineStatus.delivered(self) -> Int { @deliveries.sum(delivery => delivery.bottles) }

pub fn LineStatus.substituted(self) -> Int {
  @deliveries.sum(delivery => if delivery.substitute is none { 0 } else { delivery.bottles })
}

// Returns the numbers of the notices that filled some of the line, each once.
pub fn LineStatus.notices(self) -> List<Text> {
  Set.of(@deliveries.map(delivery => delivery.notice)).keys()
}

pub fn reconcile(catalog: Catalog, inbox: Inbox) -> Statement {
  var orders = inbox.orders.values()
  orders.sort_by(order => turn(order.heading))
  for edit order in orders { order.lines.sort_by(line => line.item.number) }

  // Only notices that count are converted, so a replacement can mend a wrong product or quantity.
  fates = revisions.fates(inbox.notices)
  var counted = List<read Notice>()
  for at, notice in inbox.notices {
    if fates[at] is :counts { counted.push(notice) }
  }

  counted.sort_by(notice => turn(notice.heading))

  ledger = matching.assign(
    conversion.ordered_lines(orders, catalog),
    conversion.shipments(counted, catalog),
  )

  Statement {
    orders: statuses(orders, ledger),
    leftovers: leftovers(ledger, inbox.orders.keys()),
    superseded: superseded(inbox.notices, fates),
    as_of: latest_time(inbox),
  }
}

// With no messages there are no responses to date, so any time will do.
fn latest_time(inbox: Inbox) -> Moment {
  times = inbox.orders.map((_, order) => order.heading.issued)
    + inbox.notices.map(notice => notice.heading.issued)
  times.max() else Moment.epoch()
}

// Documents are taken oldest first, and ties never depend on the order of the files.
fn turn(heading: Heading) -> (Moment, Str, Str, Str) {
  (heading.issued, heading.number, heading.buyer.id, heading.supplier.id)
}

fn superseded(notices: [Notice], fates: [Fate]) -> List<Superseded> {
  var found = List<Superseded>()
  for at, fate in fates {
    :superseded(by) = fate else continue
    found.push(Superseded {
      notice: notices[at].heading,
      by: notices[by].heading,
      is_canceled: fates[by] is :cancels,
    })
  }

  found.sort_by(one => turn(one.notice))
  found.dedup()
  found
}

// The ledger's lines are those of the orders, one after another.
fn statuses(orders: [Order], ledger: Ledger) -> List<OrderStatus> {
  var deliveries = List.filled(ledger.lines.size, List<Delivery>())
  for credit in ledger.credits {
    shipment = ledger.shipments[credit.shipment]
    deliveries[credit.line].push(Delivery {
      notice: shipment.notice,
      bottles: credit.bottles,
      substitute: if ledger.is_substitution(credit) { shipment.product } else { none },
    })
  }

  var found = List<OrderStatus>(), at = 0
  for order in orders {
    var lines = List<LineStatus>()
    for order_line in order.lines {
      line = ledger.lines[at]
      lines.push(LineStatus {
        item: order_line.item,
        product: line.product,
        ordered: line.count,
        owed: if line.product.kind is :crate { 0 } else { ledger.owed[at] },
        deliveries: replace(edit deliveries[at], []),
      })

      at += 1
    }

    found.push(OrderStatus { route: order.route, heading: order.heading, lines })
  }

  found
}
