// Takes each order through its amendments. The order in which they arrived plays no part.
import ./amendments { Amendment }
import ./drafts { Draft, Outcome, apply }
import ./fields { Heading }
import ./orders { Order, OrderKey }
import ./ties { check_ties }

pub data History {
  orders: Map<OrderKey, Order>,  // as they finally stand
  entries: List<Entry>,
}

// What became of an amendment to the order with this number.
pub data Entry { order: Text, amendment: Heading, outcome: Outcome }

pub fn follow(originals: Map<OrderKey, Order>, amendments: Set<Amendment>) -> History {
  turns = in_turn(amendments)
  check_ties(turns)

  var drafts = Map<OrderKey, Draft?>(), entries = List<Entry>()
  for amendment in turns {
    key = amendment.order_key()
    edit draft =
      drafts.get_or_insert_by(key, () => originals.get(key).map(order => Draft.of(order)))
    outcome = apply(edit draft, amendment)
    entries.push(Entry { order: amendment.order, amendment: amendment.heading, outcome })
  }

  var orders = copy originals
  for key, draft in drafts {
    if draft is some(amended) { orders[key] = amended.finished() }
  }

  History { orders, entries }
}

fn in_turn(amendments: Set<Amendment>) -> List<Amendment> {
  var turns = amendments.keys()
  turns.sort_by(amendment => turn(amendment))
  turns
}

// Two changes may share a number and a time, but then they can't share a line.
fn turn(amendment: Amendment) -> (Str, Str, Moment, Str, List<Int>) {
  heading = amendment.heading
  first_line: List<Int> = if amendment.action is :change([first, ..]) {
    [first.number()]
  } else {
    []
  }

  (heading.buyer.id, amendment.order, heading.issued, heading.number, first_line)
}
