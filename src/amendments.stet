// Reads the messages that amend an order.
import ./fields { other_reference, read_item, read_item_number, sections_of, split_at }
import ./headings { Heading, read_heading }
import ./interchange { Message, Route }
import ./orders { OrderKey, OrderLine, are_lines_in, is_line_in, read_order_line, read_order_lines }
import ./products { Catalog }
import ./references { names_only }
import ./segments { Lin, Rff, Segment, line_action, need_one }

pub type Amendment {
  pub readonly heading: Heading,
  pub readonly order: Text,          // the number of the order that it amends
  pub readonly latest_time: Moment,  // `issued`, or the day's end if it has a date alone
  pub readonly action: Action,
} where heading.issued <= latest_time
  claim if @action is :change(changes) { are_distinct(changes) }

// The route is needed if the amendment stands in for the original.
pub type Action = replace(Route, List<OrderLine>) | cancel(Route) | change(List<LineChange>)

pub type LineChange = add(OrderLine) | restate(OrderLine) | delete(number: Int, code: Text?)

pub fn LineChange.number(self) -> Int {
  match self {
    :add(line) | :restate(line) => line.item.number
    :delete(number, _) => number
  }
}

pub spec fn are_distinct(changes: [LineChange]) -> Bool {
  every later, change in changes {
    every earlier in 0..later { changes[earlier].number() != change.number() }
  }
}

pub fn Amendment.order_key(self) -> OrderKey {
  // It amends only its own buyer's order.
  claim result.0 == @heading.buyer.id and result.1 == @order

  (@heading.buyer.id, @order)
}

// Reads an ORDERS that isn't an original.
pub fn read_reissue(message: Message, catalog: Catalog) -> Amendment {
  claim if succeeds and result.action is :replace(_, lines) {
    are_lines_in(lines, sections_of(message.body, "LIN"), catalog)
  }

  bgm = message.beginning()
  (header, sections) = split_at(message.body, "LIN")
  (heading, function, latest_time) = read_heading(:order, bgm, header)
  for qualifier in ["ON", "ACW"] {
    if other_reference(header, qualifier, heading.number) is some(rff) {
      fail rff.problem("order {heading.number} can't replace or cancel order {Rff(rff).number}")
    }
  }

  Amendment {
    heading,
    order: heading.number,
    latest_time,
    action: if function is :cancellation {
      :cancel(message.route)
    } else {
      :replace(message.route, read_order_lines(sections, heading, catalog))
    },
  }
}

// Reads an ORDCHG.
pub fn read_change(message: Message, catalog: Catalog) -> Amendment {
  claim if succeeds {
    result.action is :change(changes)
      and are_changes_in(changes, sections_of(message.body, "LIN"), catalog)
  }

  bgm = message.beginning()
  (header, sections) = split_at(message.body, "LIN")
  (heading, _, latest_time) = read_heading(:change, bgm, header)
  rff = need_one(bgm, header, "RFF", "ON")
  order = rff.required("an order number", Rff(rff).number)
  Amendment {
    heading,
    order,
    latest_time,
    action: :change(read_line_changes(sections, heading, order, catalog)),
  }
}

fn read_line_changes(
  sections: [[Segment]],
  heading: Heading,
  order: Str,
  catalog: Catalog,
) -> List<LineChange> {
  claim if succeeds {
    are_distinct(result) and are_changes_in(result, sections, catalog)
  }

  document = "change {heading.number}"
  var changes = List<LineChange>(), numbers = Set<Int>()
  for done, section in sections {
    invariant are_distinct(changes) and every change in changes { numbers.has(change.number()) }
    invariant are_changes_in(changes, sections[..done], catalog)

    change = read_line_change(section, heading.issued, document, catalog) else continue
    check_references(section, order, change.number())
    if numbers.has(change.number()) {
      fail section[0].problem("the change already acts on line {change.number()}")
    }

    numbers.add(change.number())
    changes.push(change)
  }

  changes
}

// Some senders number a change's own lines, and name the order's line in an RFF. Going by the LIN
// would then act on the wrong one.
fn check_references(section: [Segment], order: Str, number: Int) {
  if not names_only(section, order, number) {
    fail section[0].problem(
      "it's for line {number} of order {order}, but an RFF under it names another"
    )
  }
}

// Returns none for a line that's marked as unchanged.
fn read_line_change(
  section: [Segment],
  issued: Moment,
  document: Str,
  catalog: Catalog,
) -> LineChange? {
  claim if succeeds { (result is none) == is_unchanged(section) }
  claim if succeeds and result is some(change) { is_change_in(change, section, catalog) }

  lin = section[0]
  match line_action(lin) {
    "1" => :add(read_order_line(read_item(lin), section, issued, document, catalog))
    "2" => :delete(read_item_number(lin), read_deleted_code(lin))
    "3" => :restate(read_order_line(read_item(lin), section, issued, document, catalog))
    "4" => none
    else => fail lin.problem("its action must be 1 (add), 2 (delete), 3 (restate) or 4 (no change)")
  }
}

fn read_deleted_code(lin: Segment) -> Text? {
  code = Lin(lin).code
  if code == "" { none } else { lin.repeatable(code) }
}

// Each LIN gives one change, unless it's marked as unchanged.
spec fn are_changes_in(changes: [LineChange], sections: [[Segment]], catalog: Catalog) -> Bool {
  acting = sections.filter(section => not is_unchanged(section))
  changes.size == acting.size
    and every at, change in changes { is_change_in(change, acting[at], catalog) }
}

spec fn is_unchanged(section: [Segment]) -> Bool {
  section.first() is some(lin) and lin.value(1, 0) == "4"
}

spec fn is_change_in(change: LineChange, section: [Segment], catalog: Catalog) -> Bool {
  section.first() is some(lin) and match change {
    :add(line) => lin.value(1, 0) == "1" and is_line_in(line, section, catalog)
    :delete(number, code) => lin.value(1, 0) == "2"
      and read_item_number(lin) returns stated
      and number == stated
      and if lin.value(2, 0) == "" { code is none } else { code == lin.value(2, 0) }
    :restate(line) => lin.value(1, 0) == "3" and is_line_in(line, section, catalog)
  }
}
