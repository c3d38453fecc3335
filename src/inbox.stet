// Gathers the orders and the notices from all of the files.
import ./interchange { each_message }
import ./notices { Notice, read_notice }
import ./orders { Order, read_order }

pub type Inbox {
  // An order's number is only unique for its buyer, so the key is both.
  pub readonly orders: Map<(Text, Text), Order>,
  pub readonly notices: List<Notice>,
}

pub fn Inbox.new() -> Inbox { Inbox { orders: Map(), notices: [] } }

pub fn Inbox.add_file(edit self, file: [u8]) {
  each_message(file, message => match message.header.value(1) {
    "ORDERS" => {
      order = read_order(message)
      key = (order.heading.buyer.id, order.heading.number)
      if @orders.get(key) is some(known) and known != order {
        fail message.beginning().problem("there's already a different order {order.heading.number}")
      }

      @orders[key] = order
    }
    "DESADV" => @notices.push(read_notice(message))
    else => fail message.header.problem("the message must be an ORDERS or a DESADV")
  })
}
