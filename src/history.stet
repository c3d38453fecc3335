// Takes each order through its amendments. The order in which they arrived plays no part.
import ./amendments { Amendment }
import ./drafts { Draft, Outcome, apply }
import ./fields { Heading }
import ./orders { Order, OrderKey }
import ./problem { Problem }

pub data History {
  orders: Map<OrderKey, Order>,  // as they finally stand
  entries: List<Entry>,
}

// What became of an amendment to the order with this number.
pub data Entry { order: Text, amendment: Heading, outcome: Outcome }

pub fn follow(originals: Map<OrderKey, Order>, amendments: Set<Amendment>) -> History {
  turns = in_turn(amendments)
  check_ties(turns)

  var drafts = Map<OrderKey, Draft?>(), entries = List<Entry>()
  for amendment in turns {
    key = amendment.order_key()
    edit draft =
      drafts.get_or_insert_by(key, () => originals.get(key).map(order => Draft.of(order)))
    outcome = apply(edit draft, amendment)
    entries.push(Entry { order: amendment.order, amendment: amendment.heading, outcome })
  }

  var orders = copy originals
  for key, draft in drafts {
    if draft is some(amended) { orders[key] = amended.finished() }
  }

  History { orders, entries }
}

fn in_turn(amendments: Set<Amendment>) -> List<Amendment> {
  var turns = amendments.keys()
  turns.sort_by(one => (one.heading.buyer.id[..], one.order[..], one.heading.issued))
  turns
}

fn check_ties(turns: [Amendment]) {
  for at in 1..turns.size {
    (earlier, later) = (turns[at - 1], turns[at])
    if earlier.order_key() == later.order_key() and later.heading.issued <= earlier.latest_time {
      both = "{earlier.heading.version()} and {later.heading.version()}"
      fail Problem { message: "{both} may have the same time, so neither is the later one" }.inside(
        "order {later.order} from {later.heading.buyer.id}"
      )
    }
  }
}
