// What references mean, for the claims that read them. A level is the segments of a header, a group
// or a line, and `around` lists the levels from the outermost inward.
part of references

pub spec fn is_reference_in(reference: Reference, around: [[Segment]]) -> Bool {
  (orders, line) = (named_orders(around), named_line(around))
  match reference {
    :unnamed => orders.size == 0 and line is none
    :orders(listed) => orders.size > 0
      and line is none
      and (every order in listed { orders.has(order) })
      and every order in orders { listed.has(order) }
    :line(order, number) => orders.size > 0
      and line == number
      and every named in orders { named == order }
  }
}

// The goods never go against any reference to a line.
spec fn heeds_line_references(reference: Reference, level: [Segment]) -> Bool {
  every rff in level {
    if names_line(rff) {
      reference is :line(order, number) and agrees_with(rff, order, number)
    }
  }
}

// It names this line, and each of its values is the line's number or the order's.
spec fn agrees_with(rff: Segment, order: Str, number: Int) -> Bool {
  line_on(rff) == number and every place in 1..=2 {
    value = rff.value(0, place)
    value == "" or value == order or value.parse_digits(10) == number
  }
}

// The innermost level that names any orders decides.
spec fn named_orders(around: [[Segment]]) -> [Text] {
  innermost = around.last() else return []
  own = orders_on(innermost)
  if own.size > 0 { own } else { named_orders(around[..around.size - 1]) }
}

spec fn orders_on(level: [Segment]) -> [Text] {
  level.filter(rff => rff.is_a("RFF", "ON")).map(rff => rff.value(0, 1))
}

// A line number is handed down too, until a level names an order of its own.
spec fn named_line(around: [[Segment]]) -> Int? {
  innermost = try around.last()
  if innermost.filter(rff => names_line(rff)).first() is some(rff) { return line_on(rff) }

  if orders_on(innermost).size > 0 { none } else { named_line(around[..around.size - 1]) }
}

spec fn names_line(rff: Segment) -> Bool {
  rff.is_a("RFF", "LI") or (rff.is_a("RFF", "ON") and rff.value(0, 2) != "")
}

spec fn line_on(rff: Segment) -> Int? {
  rff.value(0, if rff.value(0, 2) == "" { 1 } else { 2 }).parse_digits(10)
}
