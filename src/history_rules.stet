// What a history has to hold, in the terms that claims use.
part of history

// An amendment, and its order as it stood just after it.
pub data Step { amendment: Amendment, after: Draft? }

spec fn standing(originals: Map<OrderKey, Order>, steps: [Step], key: OrderKey) -> Draft? {
  last = steps.last() else return first_draft(originals, key)
  if last.amendment.order_key() == key { return last.after }
  standing(originals, steps[..steps.size - 1], key)
}

// Each amendment meets its own order, as the original and the earlier amendments left it.
spec fn are_chained(originals: Map<OrderKey, Order>, steps: [Step], catalog: Catalog) -> Bool {
  every at, step in steps {
    is_step(
      standing(originals, steps[..at], step.amendment.order_key()),
      step.amendment,
      step.after,
      catalog,
    )
  }
}

spec fn are_entries_for(entries: [Entry], amendments: [Amendment]) -> Bool {
  entries.size == amendments.size and every at, entry in entries {
    entry.amendment == amendments[at].heading and entry.order == amendments[at].order
  }
}

// An amendment that was applied took this line out, and none has acted on it since.
spec fn is_gone(amendments: [Amendment], entries: [Entry], key: OrderKey, number: Int) -> Bool {
  entry = entries.last() else return false
  amendment = amendments.get(entries.size - 1) else return false
  if amendment.order_key() == key
      and entry.outcome is not :skipped(_)
      and acts_on(amendment, number) {
    return leaves(amendment, number, none)
  }

  is_gone(amendments, entries[..entries.size - 1], key, number)
}

spec fn is_drafted_or_original(order: Order?, draft: Draft?, original: Order?) -> Bool {
  if draft is none { order == original } else { is_final(order, draft) }
}

spec fn no_line_predates_its_order(orders: Map<OrderKey, Order>) -> Bool {
  every _, order in orders {
    every line in order.lines { order.heading.issued <= line.ordered_at }
  }
}
