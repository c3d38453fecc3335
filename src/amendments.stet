// Reads the messages that amend an order.
import ./fields { Heading, need_one, other_reference, read_heading, read_latest_time, split_at }
import ./interchange { Message, Route }
import ./orders { OrderKey, OrderLine, read_order_lines }

pub data Amendment {
  heading: Heading,
  order: Text,          // the number of the order that it amends
  latest_time: Moment,  // With a date alone it's the day's end, and otherwise `issued`.
  action: Action,
} where heading.issued <= latest_time

// The route is needed if the amendment stands in for the original.
pub type Action = replace(Route, List<OrderLine>) | cancel(Route)

pub fn Amendment.order_key(self) -> OrderKey { (@heading.buyer.id, @order) }

// Reads an ORDERS that isn't an original.
pub fn read_reissue(message: Message) -> Amendment {
  bgm = message.beginning()
  function = bgm.value(2)
  if function is not "5" | "1" {
    fail bgm.problem("an order's function must be 9 (original), 5 (replace) or 1 (cancel)")
  }

  (header, sections) = split_at(message.body, "LIN")
  heading = read_heading(bgm, header)
  for qualifier in ["ON", "ACW"] {
    if other_reference(header, qualifier, heading.number) is some(rff) {
      fail rff.problem("order {heading.number} can't replace or cancel order {rff.value(0, 1)}")
    }
  }

  Amendment {
    heading,
    order: heading.number,
    latest_time: read_latest_time(need_one(bgm, header, "DTM", "137")),
    action: if function == "1" {
      :cancel(message.route)
    } else {
      :replace(message.route, read_order_lines(sections, heading))
    },
  }
}
