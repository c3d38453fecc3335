// Reads ORDERS messages.
import ./fields { Heading, Item, need_one, read_heading, read_item, read_quantity, split_at }
import ./interchange { Message, Route }
import ./quantity { Quantity }

pub data Order { route: Route, heading: Heading, lines: List<OrderLine> }
pub data OrderLine { item: Item, quantity: Quantity }

pub fn read_order(message: Message) -> Order {
  bgm = message.beginning()
  if bgm.value(2) is not "" | "9" { fail bgm.problem("an order's function must be 9 (original)") }

  (header, sections) = split_at(message.body, "LIN")
  heading = read_heading(bgm, header)
  var lines = List<OrderLine>(), numbers = Set<Int>()
  for section in sections {
    lin = section[0]
    item = read_item(lin)
    if numbers.has(item.number) {
      fail lin.problem("the order already has a line {item.number}")
    }

    numbers.add(item.number)
    lines.push(OrderLine { item, quantity: read_quantity(need_one(lin, section, "QTY", "21")) })
  }

  Order { route: message.route, heading, lines }
}
