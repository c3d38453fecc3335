// Gathers the orders, their amendments and the notices from all of the files.
import ./amendments { Amendment, read_change, read_reissue }
import ./interchange { each_message }
import ./notices { Notice, read_notice }
import ./orders { Order, OrderKey, is_original, read_order }
import ./products { Catalog }
import ./segments { Unh }

pub type Inbox {
  pub readonly orders: Map<OrderKey, Order>,  // the originals
  pub readonly amendments: Set<Amendment>,
  pub readonly notices: List<Notice>,
}

pub fn Inbox.new() -> Inbox { Inbox { orders: Map(), amendments: Set(), notices: [] } }

pub fn Inbox.add_file(edit self, file: [u8], catalog: Catalog) {
  each_message(file, message => match Unh(message.header).message_type {
    "ORDERS" if is_original(message) => {
      order = read_order(message, catalog)
      key = order.key()
      if @orders.get(key) is some(known) and known != order {
        fail message.beginning().problem("there's already a different order {order.heading.number}")
      }

      @orders[key] = order
    }
    "ORDERS" => @amendments.put(read_reissue(message, catalog))
    "ORDCHG" => @amendments.put(read_change(message, catalog))
    "DESADV" => @notices.push(read_notice(message, catalog))
    else => fail message.header.problem("the message must be an ORDERS, an ORDCHG or a DESADV")
  })
}
