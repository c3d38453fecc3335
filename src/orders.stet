// Reads ORDERS messages.
import ./fields { Item, check_action, read_item, read_quantity, sections_of, split_at }
import ./headings { Heading, read_function, read_heading }
import ./interchange { Message, Route }
import ./products { Catalog }
import ./quantity { Quantity }
import ./segments { Qty, Segment, need_one }

pub data Order {
  route: Route,
  heading: Heading,
  lines: List<OrderLine>,
  deleted: List<Int> = [],  // the numbers of the lines that it had, and has no longer
  is_canceled: Bool = false,
}

pub data OrderLine { item: Item, quantity: Quantity, ordered_at: Moment }

// An order's number is only unique for its buyer, so the key is the buyer and the number.
pub type OrderKey = (Text, Text)

pub fn Order.key(self) -> OrderKey { (@heading.buyer.id, @heading.number) }

pub fn is_original(message: Message) -> Bool {
  read_function(:order, message.beginning()) is :original
}

pub fn read_order(message: Message, catalog: Catalog) -> Order {
  // There's one line for each LIN, with the quantity that follows it, and none was deleted.
  claim if succeeds {
    are_lines_in(result.lines, sections_of(message.body, "LIN"), catalog)
  }

  claim if succeeds {
    every line in result.lines { line.ordered_at == result.heading.issued }
  }

  bgm = message.beginning()
  (header, sections) = split_at(message.body, "LIN")
  (heading, _, _) = read_heading(:order, bgm, header)
  Order { route: message.route, heading, lines: read_order_lines(sections, heading, catalog) }
}

pub fn read_order_lines(
  sections: [[Segment]],
  heading: Heading,
  catalog: Catalog,
) -> List<OrderLine> {
  claim if succeeds { are_lines_in(result, sections, catalog) }
  claim if succeeds {
    every line in result { line.ordered_at == heading.issued }
  }

  document = "order {heading.number}"
  var lines = List<OrderLine>(), numbers = Set<Int>()
  for section in sections {
    lin = section[0]
    check_action(lin) catch problem { fail problem.inside(document) }
    item = read_item(lin)
    if numbers.has(item.number) {
      fail lin.problem("the order already has a line {item.number}")
    }

    numbers.add(item.number)
    lines.push(read_order_line(item, section, heading.issued, document, catalog))
  }

  lines
}

// `item` is what the section's LIN says.
pub fn read_order_line(
  take item: Item,
  section: [Segment],
  ordered_at: Moment,
  document: Str,
  catalog: Catalog,
) -> OrderLine {
  segment = need_one(section[0], section, "QTY", "21")
  qty = Qty(segment) catch problem { fail problem.inside(document) }
  quantity = read_quantity(qty, item.code, catalog)
  OrderLine { item, quantity, ordered_at }
}

pub spec fn are_lines_in(lines: [OrderLine], sections: [[Segment]], catalog: Catalog) -> Bool {
  lines.size == sections.size
    and every at, line in lines { is_line_in(line, sections[at], catalog) }
}

pub spec fn is_line_in(line: OrderLine, section: [Segment], catalog: Catalog) -> Bool {
  section.first() is some(lin)
    and lin.value(1, 0) != "2"
    and read_item(lin) returns item
    and line.item == item
    and any qty in section {
      qty.is_a("QTY", "21")
        and Qty(qty) returns clear
        and read_quantity(clear, item.code, catalog) returns stated
        and line.quantity == stated
    }
}
