// Takes each order through its amendments. The order in which they arrived plays no part.
import ./amendments { Amendment }
import ./drafts {
  Draft, Outcome, acts_on, apply, has_no_early_line, is_final, is_step, leaves, line_in,
}
import ./headings { Heading }
import ./orders { Order, OrderKey }
import ./products { Catalog }
import ./ties { are_by_time, check_ties }

part history_rules

pub data History {
  orders: Map<OrderKey, Order>,  // as they finally stand
  entries: List<Entry>,
  steps: ProofOnly<List<Step>>,
}

// What became of an amendment to the order with this number.
pub data Entry { order: Text, amendment: Heading, outcome: Outcome }

pub fn follow(
  originals: Map<OrderKey, Order>,
  amendments: Set<Amendment>,
  catalog: Catalog,
) -> History {
  // Each amendment is taken once and listed once.
  claim if succeeds {
    result.steps.map(step => step.amendment) == in_turn(amendments)
      and are_entries_for(result.entries, in_turn(amendments))
  }

  // An order ends as its amendments left it, and one with none is its original.
  claim if succeeds { are_chained(originals, result.steps, catalog) }
  claim if succeeds {
    every key: OrderKey {
      if any step in result.steps { step.amendment.order_key() == key } {
        is_final(result.orders.get(key), standing(originals, result.steps, key))
      } else {
        result.orders.get(key) == originals.get(key)
      }
    }
  }

  // No line is left that the buyer no longer wants.
  claim if succeeds {
    every key, order in result.orders {
      every line in order.lines {
        not is_gone(in_turn(amendments), result.entries, key, line.item.number)
      }
    }
  }

  claim if succeeds and no_line_predates_its_order(originals) {
    no_line_predates_its_order(result.orders)
  }

  turns = in_turn(amendments)
  check_ties(turns)

  var drafts = Map<OrderKey, Draft?>(), entries = List<Entry>()
  spec var steps = List<Step>()
  for at, amendment in turns {
    invariant steps.map(step => step.amendment) == turns[..at]
    invariant are_entries_for(entries, turns[..at])
    invariant are_chained(originals, steps, catalog)
    invariant if no_line_predates_its_order(originals) {
      every _, own in drafts { has_no_early_line(own) }
    }

    invariant every known: OrderKey {
      drafts.has(known) == any step in steps { step.amendment.order_key() == known }
    }

    invariant every known: OrderKey {
      identical(
        standing(originals, steps, known),
        if drafts.get(known) is some(own) { own } else { first_draft(originals, known) },
      )
    }

    invariant every known: OrderKey {
      every number: Int {
        if is_gone(turns, entries, known, number) {
          drafts.get(known) is some(own) and line_in(own, number) is none
        }
      }
    }

    key = amendment.order_key()
    edit draft = drafts.get_or_insert_by(key, () => first_draft(originals, key))
    outcome = apply(edit draft, amendment, catalog)
    entries.push(Entry { order: amendment.order, amendment: amendment.heading, outcome })
    spec steps += [Step { amendment, after: draft }]
  }

  History { orders: final_orders(originals, drafts), entries, steps: proof_only(steps) }
}

fn final_orders(
  originals: Map<OrderKey, Order>,
  drafts: Map<OrderKey, Draft?>,
) -> Map<OrderKey, Order> {
  claim every key: OrderKey {
    is_drafted_or_original(result.get(key), drafts.get(key) else none, originals.get(key))
  }

  var orders = copy originals
  for key, draft in drafts {
    if draft is some(amended) { orders[key] = amended.finished() }
  }

  orders
}

fn first_draft(originals: Map<OrderKey, Order>, key: OrderKey) -> Draft? {
  originals.get(key).map(order => Draft.of(order))
}

fn in_turn(amendments: Set<Amendment>) -> List<Amendment> {
  claim is_permutation(result, amendments.keys()) and are_by_time(result)

  var turns = amendments.keys()
  turns.sort_by(amendment => turn(amendment))
  turns
}

// Two changes may share a number and a time, but then they can't share a line.
fn turn(amendment: Amendment) -> (Str, Str, Moment, Str, List<Int>) {
  heading = amendment.heading
  first_line: List<Int> = if amendment.action is :change([first, ..]) {
    [first.number()]
  } else {
    []
  }

  (heading.buyer.id, amendment.order, heading.issued, heading.number, first_line)
}
