// What the loops in matching.stet keep true.
part of matching

// The lines and shipments are the same, and nothing has been taken back.
spec fn only_fills(earlier: Ledger, later: Ledger) -> Bool {
  later.lines == earlier.lines
    and later.shipments == earlier.shipments
    and (every at, owed in later.owed { owed <= earlier.owed[at] })
    and every at, left in later.left { left <= earlier.left[at] }
}

// All goods that come before this round and position have had their turn.
spec fn has_reached(ledger: Ledger, round: Int, position: Int) -> Bool {
  goods_took_turns(ledger) and every from, shipment in ledger.shipments {
    every to, line in ledger.lines {
      own = round_of(shipment, line)
      if fits(shipment, line) and (own < round or (own == round and from < position)) {
        ledger.left[from] == 0 or ledger.owed[to] == 0
      }
    }
  }
}

// All goods that name a line have had their turn. `round_of` puts them in rounds 0 and 1.
spec fn is_past_named_lines(ledger: Ledger) -> Bool {
  first_round_by_product = 2
  has_reached(ledger, round: first_round_by_product, position: 0)
}

// All goods that go before this shipment have had their turn.
spec fn is_next(ledger: Ledger, shipment: Size) -> Bool {
  shipment < ledger.shipments.size
    and goods_took_turns(ledger)
    and every from in 0..ledger.shipments.size {
      every to, line in ledger.lines {
        if fits(ledger.shipments[shipment], line)
            and goes_before(ledger.shipments, from, shipment, line) {
          ledger.left[from] == 0 or ledger.owed[to] == 0
        }
      }
    }
}

spec fn is_in(line: Line, demand: Demand) -> Bool {
  line.product.kind is :drink
    and demand.buyer == line.buyer
    and demand.code == line.product.code
    and (demand.order is none or demand.order == line.order)
}

spec fn may_meet(shipment: Shipment, demand: Demand) -> Bool {
  demand.buyer == shipment.buyer
    and demand.code == shipment.meant_for()
    and match shipment.reference {
      :line(_, _) => false
      :orders(orders) => demand.order is some(order) and orders.has(order)
      :unnamed => demand.order is none
    }
}

spec fn demand_for(shipment: Shipment, line: Line) -> Demand {
  order = if shipment.reference is :unnamed { none } else { some(line.order) }
  Demand { buyer: line.buyer, order, code: line.product.code }
}

spec fn has_met(ledger: Ledger, shipment: Int, demand: Demand) -> Bool {
  every at, line in ledger.lines {
    if is_in(line, demand) and fits(ledger.shipments[shipment], line) {
      ledger.left[shipment] == 0 or ledger.owed[at] == 0
    }
  }
}

spec fn is_in_order(queue: [Size], lines: [Line], demand: Demand) -> Bool {
  (every at in queue { at < lines.size and is_in(lines[at], demand) })
    and every later, at in queue {
      every earlier in 0..later {
        if demand.order is none { lines[queue[earlier]].ordered_at <= lines[at].ordered_at }
      }
    }
}

// The queues hold just the first `count` lines.
spec fn holds_first(queues: Map<Demand, Deque<Size>>, lines: [Line], count: Int) -> Bool {
  (every demand, queue in queues {
    every at in queue.items() { at < count and is_in(lines[at], demand) }
  })
    and every at, line in lines {
      every demand: Demand {
        if at < count and is_in(line, demand) {
          queues.get(demand) is some(queue) and queue.items().has(at)
        }
      }
    }
}

// The queue has each of the demand's lines that's still short.
spec fn is_queue_for(ledger: Ledger, demand: Demand, queue: [Size]) -> Bool {
  is_in_order(queue, ledger.lines, demand) and every at, line in ledger.lines {
    if is_in(line, demand) and ledger.owed[at] > 0 { queue.has(at) }
  }
}

spec fn are_waiting(ledger: Ledger, queues: Map<Demand, Deque<Size>>) -> Bool {
  every demand: Demand {
    if queues.get(demand) is some(queue) {
      is_queue_for(ledger, demand, queue.items())
    } else {
      is_queue_for(ledger, demand, [])
    }
  }
}
