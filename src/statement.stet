// Compares an inbox's orders with its notices, and says where each order stands.
import ./conversion { are_lines_of, are_shipments_of }
import ./corrections { Fate }
import ./headings { Heading }
import ./history { Entry, History, follow }
import ./inbox { Inbox }
import ./ledger { Ledger, Shipment }
import ./leftovers { Leftover, are_leftovers_of, leftovers }
import ./matching { all_that_fits_is_credited, goods_took_turns }
import ./notices { Notice }
import ./orders { Order, OrderKey }
import ./products { Catalog }
import ./statuses { OrderStatus, adds_up, are_statuses_of, lines_are_in_place, statuses }

pub data Statement {
  orders: List<OrderStatus>,
  amendments: List<Entry>,
  leftovers: List<Leftover>,
  superseded: List<Superseded>,
  orphans: List<Orphan>,
  latest_by_buyer: Map<Text, Moment>,  // the time of each buyer's latest message
  ledger: ProofOnly<Ledger>,           // where the figures come from
}

// Returns the time that dates the order's response.
pub fn Statement.as_of(self, order: OrderStatus) -> Moment {
  @latest_by_buyer.get(order.heading.buyer.id) else panic("an order is one of its buyer's messages")
}

// A notice that doesn't count, and the one that has the last word instead.
pub data Superseded { notice: Heading, by: Heading, is_canceled: Bool }

// The correction that has the last word of a dispatch with no original, and the number that it
// names.
pub data Orphan { notice: Heading, names: Text, is_cancellation: Bool }

pub fn reconcile(catalog: Catalog, inbox: Inbox) -> Statement {
  // The matching gets each order's final lines and those of the notices that count, and no others.
  claim if succeeds {
    follow(inbox.orders, inbox.amendments, catalog) returns amended
      and are_lines_of(result.ledger.lines, orders_in_turn(amended.orders), catalog)
  }

  claim if succeeds {
    corrections.fates(inbox.notices) returns fates
      and are_shipments_of(result.ledger.shipments, notices_in_turn(inbox.notices, fates), catalog)
  }

  claim if succeeds {
    all_that_fits_is_credited(result.ledger) and goods_took_turns(result.ledger)
  }

  // Goods on a notice that was replaced or canceled are neither credited nor left over.
  claim if succeeds {
    every shipment in result.ledger.shipments {
      is_on_live_notice(shipment, inbox.notices, catalog)
    }
  }

  // The figures for each line are its own, and all that isn't credited is listed.
  claim if succeeds {
    follow(inbox.orders, inbox.amendments, catalog) returns amended
      and are_statuses_of(result.orders, orders_in_turn(amended.orders), result.ledger)
      and result.amendments == amended.entries
  }

  claim if succeeds { are_leftovers_of(result.leftovers, result.ledger) }
  claim if succeeds {
    every order in result.orders {
      every line in order.lines { adds_up(line) }
    }
  }

  History { orders: by_key, entries, steps: _ } = follow(inbox.orders, inbox.amendments, catalog)
  orders = orders_in_turn(by_key)

  // Only notices that count are converted, so a replacement can mend a wrong product or quantity.
  fates = corrections.fates(inbox.notices)
  ledger = matching.assign(
    conversion.ordered_lines(orders, catalog),
    conversion.shipments(notices_in_turn(inbox.notices, fates), catalog),
  )

  proof lines_are_in_place(orders, ledger, catalog)
  Statement {
    orders: statuses(orders, ledger),
    amendments: entries,
    leftovers: leftovers(ledger, orders),
    superseded: superseded(inbox.notices, fates),
    orphans: orphans(inbox.notices, corrections.without_original(inbox.notices, fates)),
    latest_by_buyer: latest_by_buyer(inbox),
    ledger: proof_only(ledger),
  }
}

spec fn is_on_live_notice(shipment: Shipment, notices: [Notice], catalog: Catalog) -> Bool {
  any notice in notices {
    corrections.may_count(notice, notices) and conversion.is_on(shipment, notice, catalog)
  }
}

// Returns the orders oldest first, each with its lines by number.
fn orders_in_turn(take by_key: Map<OrderKey, Order>) -> List<Order> {
  claim is_permutation(result, (old by_key).values().map(order => with_sorted_lines(order)))
  claim result.is_sorted_by(order => order.heading.issued)

  var orders = List<Order>()
  for _, order in take by_key { orders.push(with_sorted_lines(order)) }
  orders.sort_by(order => turn(order.heading))
  orders
}

fn with_sorted_lines(take order: Order) -> Order {
  claim result.route == (old order).route and result.heading == (old order).heading
  claim result.is_canceled == (old order).is_canceled
  claim is_permutation(result.lines, (old order).lines)
    and result.lines.is_sorted_by(line => line.item.number)

  order.lines.sort_by(line => line.item.number)
  order
}

// Returns the notices that count, oldest first.
fn notices_in_turn(notices: [Notice], fates: [Fate]) -> List<read Notice> {
  from notices
  require fates.size == notices.size
  spec positions = counting_positions(notices, fates)
  claim result.size == positions.size
    and every place, at in positions { result[place] == notices[at] }

  var counted = List<read Notice>()
  for at in counting_positions(notices, fates) { counted.push(notices[at]) }
  counted
}

fn counting_positions(notices: [Notice], fates: [Fate]) -> List<Int> {
  require fates.size == notices.size
  claim is_permutation(result, range_list(0, notices.size).filter(at => fates[at] is :counts))
  claim every at in result { 0 <= at < notices.size and fates[at] is :counts }
  claim every place in 1..result.size {
    notices[result[place - 1]].heading.issued <= notices[result[place]].heading.issued
  }

  var positions = List<Int>()
  for at, fate in fates {
    if fate is :counts { positions.push(at) }
  }

  positions.sort_by(at => turn(notices[at].heading))
  positions
}

// Messages that don't count are included, so that a cancellation moves the date too.
fn latest_by_buyer(inbox: Inbox) -> Map<Text, Moment> {
  times = inbox.orders.map((_, order) => (order.heading.buyer.id, order.heading.issued))
    + inbox.amendments.map(amendment => (amendment.heading.buyer.id, amendment.heading.issued))
    + inbox.notices.map(notice => (notice.heading.buyer.id, notice.heading.issued))
  var latest = Map<Text, Moment>()
  for (buyer, issued) in times {
    edit known = latest.get_or_insert(buyer, issued)
    known = max(known, issued)
  }

  latest
}

// Documents are taken oldest first, and ties never depend on the order of the files.
fn turn(heading: Heading) -> (Moment, Str, Str, Str) {
  (heading.issued, heading.number, heading.buyer.id, heading.supplier.id)
}

fn superseded(notices: [Notice], fates: [Fate]) -> List<Superseded> {
  var found = List<Superseded>()
  for at, fate in fates {
    :superseded(by) = fate else continue
    found.push(Superseded {
      notice: notices[at].heading,
      by: notices[by].heading,
      is_canceled: fates[by] is :cancels,
    })
  }

  found.sort_by(one => turn(one.notice))
  found.dedup()
  found
}

fn orphans(notices: [Notice], positions: [Size]) -> List<Orphan> {
  found = positions.map(at => {
    notice = notices[at]
    Orphan {
      notice: notice.heading,
      names: notice.replaces else notice.heading.number,
      is_cancellation: notice.function is :cancellation,
    }
  })

  // This isn't `turn`, which puts the buyer before the supplier, since no buyer is shown.
  found.sorted_by(one => (one.notice.issued, one.notice.number[..], one.notice.supplier.id[..]))
}
