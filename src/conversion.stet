// Turns the lines of orders and notices into the ledger's, counted in bottles or crates.
import time
import ./fields { Item }
import ./headings { Heading }
import ./ledger { Line, Shipment }
import ./notices { Notice }
import ./orders { Order, OrderLine }
import ./packing { NoticeLine }
import ./products { Catalog, Product }
import ./quantity { Count, Quantity }

// Returns the lines of the orders, one after another.
pub fn ordered_lines(orders: [Order], catalog: Catalog) -> List<Line> {
  claim if succeeds { are_lines_of(result, orders, catalog) }

  var lines = List<Line>()
  for order in orders { lines.append(lines_of(order, catalog)) }

  lines
}

// Returns the lines of the notices, one after another.
pub fn shipments(notices: [read Notice], catalog: Catalog) -> List<Shipment> {
  claim if succeeds { are_shipments_of(result, notices, catalog) }
  claim if succeeds {
    every shipment in result {
      any notice in notices { is_on(shipment, notice, catalog) }
    }
  }

  var found = List<Shipment>()
  for notice in notices { found.append(shipments_of(notice, catalog)) }

  found
}

pub spec fn all_order_lines(orders: [Order]) -> [(Heading, OrderLine)] {
  orders.flat_map(order => order.lines.map(line => (order.heading, line)))
}

pub spec fn are_lines_of(lines: [Line], orders: [Order], catalog: Catalog) -> Bool {
  stated = all_order_lines(orders)
  lines.size == stated.size
    and every at, line in lines { is_line_of(line, stated[at].0, stated[at].1, catalog) }
}

pub spec fn is_line_of(line: Line, order: Heading, stated: OrderLine, catalog: Catalog) -> Bool {
  line.buyer == order.buyer.id
    and line.order == order.number
    and line.order_day == time.date(order.issued)
    and line.ordered_at == stated.ordered_at
    and line.number == stated.item.number
    and catalog.lists(stated.item.code, line.product)
    and line.product.is_count_of(line.count, stated.quantity)
}

pub spec fn all_notice_lines(notices: [read Notice]) -> [(Heading, NoticeLine)] {
  notices.flat_map(notice => if notice.contents is :readable(lines) {
    lines.map(line => (notice.heading, line))
  } else {
    []
  })
}

pub spec fn are_shipments_of(
  shipments: [Shipment],
  notices: [read Notice],
  catalog: Catalog,
) -> Bool {
  stated = all_notice_lines(notices)
  (every notice in notices { notice.contents is :readable(_) })
    and shipments.size == stated.size
    and every at, shipment in shipments {
      is_shipment_of(shipment, stated[at].0, stated[at].1, catalog)
    }
}

pub spec fn is_on(shipment: Shipment, notice: Notice, catalog: Catalog) -> Bool {
  notice.contents is :readable(lines)
    and any line in lines { is_shipment_of(shipment, notice.heading, line, catalog) }
}

pub spec fn is_shipment_of(
  shipment: Shipment,
  notice: Heading,
  stated: NoticeLine,
  catalog: Catalog,
) -> Bool {
  shipment.buyer == notice.buyer.id
    and shipment.notice == notice.number
    and shipment.day == time.date(notice.issued)
    and shipment.number == stated.item.number
    and shipment.reference == stated.reference
    and is_code_for(shipment.substitute_for, stated.substitute_for, catalog)
    and catalog.lists(stated.item.code, shipment.product)
    and shipment.product.is_count_of(shipment.count, stated.quantity)
}

spec fn is_code_for(code: Text?, stated: Text?, catalog: Catalog) -> Bool {
  named = stated else return code is none
  code is some(own) and catalog.means(named, own)
}

fn lines_of(order: Order, catalog: Catalog) -> List<Line> {
  claim if succeeds {
    result.size == order.lines.size
      and every at, line in result { is_line_of(line, order.heading, order.lines[at], catalog) }
  }

  heading = order.heading
  document = "order {heading.number}"
  order.lines.map(line => {
    (product, count, _) = convert(catalog, document, line.item, line.quantity)
    Line {
      buyer: heading.buyer.id,
      order: heading.number,
      order_day: time.date(heading.issued),
      number: line.item.number,
      ordered_at: line.ordered_at,
      product,
      count,
    }
  })
}

fn shipments_of(notice: Notice, catalog: Catalog) -> List<Shipment> {
  claim if succeeds {
    notice.contents is :readable(lines)
      and result.size == lines.size
      and every at, shipment in result {
        is_shipment_of(shipment, notice.heading, lines[at], catalog)
      }
  }

  heading = notice.heading
  document = "notice {heading.number}"
  notice.lines().map(line => {
    (product, count, substitute_for) =
      convert(catalog, document, line.item, line.quantity, line.substitute_for)
    Shipment {
      buyer: heading.buyer.id,
      notice: heading.number,
      number: line.item.number,
      day: time.date(heading.issued),
      product,
      count,
      reference: line.reference,
      substitute_for,
    }
  })
}

// Returns the product, its count, and the code of the product that it stands in for.
fn convert(
  catalog: Catalog,
  document: Str,
  item: Item,
  quantity: Quantity,
  substitute_for: Text? = none,
) -> (Product, Count, Text?) {
  claim if succeeds {
    catalog.lists(item.code, result.0)
      and result.0.is_count_of(result.1, quantity)
      and is_code_for(result.2, substitute_for, catalog)
  }

  {
    product = catalog.find(item.code)
    replaced = substitute_for.map(code => catalog.find(code).code)
    (product, product.count(quantity), replaced)
  } catch problem {
    fail problem.inside("{document}, line {item.number}")
  }
}

// The units may differ, as in ten cases of six and sixty bottles.
spec fn are_as_many(a: Quantity, b: Quantity, product: Product) -> Bool {
  any count: Int {
    product.is_count_of(count, a) and product.is_count_of(count, b)
  }
}

// The matching can't tell which code some goods were ordered under.
pub proof fn either_code_gives_the_same_line(
  a: OrderLine,
  b: OrderLine,
  from_a: Line,
  from_b: Line,
  order: Heading,
  catalog: Catalog,
) {
  require catalog.are_one_product(a.item.code, b.item.code)
  require are_as_many(a.quantity, b.quantity, from_a.product)
  require a.item.number == b.item.number and a.ordered_at == b.ordered_at
  require is_line_of(from_a, order, a, catalog) and is_line_of(from_b, order, b, catalog)
  claim from_a == from_b
}

// Nor can it tell which they were shipped under, or which their PIA gave.
pub proof fn either_code_gives_the_same_shipment(
  a: NoticeLine,
  b: NoticeLine,
  from_a: Shipment,
  from_b: Shipment,
  notice: Heading,
  catalog: Catalog,
) {
  require catalog.are_one_product(a.item.code, b.item.code)
  require are_as_many(a.quantity, b.quantity, from_a.product)
  require a.substitute_for == b.substitute_for
    or (a.substitute_for is some(one)
      and b.substitute_for is some(other)
      and catalog.are_one_product(one, other))
  require a.item.number == b.item.number and a.reference == b.reference
  require is_shipment_of(from_a, notice, a, catalog) and is_shipment_of(from_b, notice, b, catalog)
  claim from_a == from_b
}
