// Reads the RFFs that name an order or one of its lines, in a notice or a change.
import ./fields { read_line_number, rff_components }
import ./segments { Segment }

part reference_rules

// What a message says that some goods are for.
pub type Reference = line(order: Text, number: Int) | orders(List<Text>) | unnamed

// `inherited` holds unless the segments name something themselves. `around` has the levels that it
// came from, only so that the claim can say that the innermost reference wins.
pub fn read_reference(
  segments: [Segment],
  inherited: Reference,
  around: ProofOnly<List<List<Segment>>>,
) -> Reference {
  claim if succeeds and is_reference_in(inherited, around) {
    is_reference_in(result, around + [segments])
  }

  claim if succeeds { heeds_line_references(result, segments) }

  for rff in segments {
    if rff.is_a("RFF", "ON") or rff.is_a("RFF", "LI") { rff.check_size(rff_components) }
  }

  named = segments.filter(segment => segment.is_a("RFF", "ON"))
  numbers = named.map(rff => rff.required("an order number", 0, 1))
  reference: Reference = if named.is_empty() { inherited } else { :orders(Set.of(numbers).keys()) }
  prove numbers == orders_on(segments)

  with_line = segments.filter(
    segment => segment.is_a("RFF", "LI")
      or (segment.is_a("RFF", "ON") and segment.value(0, 2) != "")
  )
  [rff, ..] = with_line else return reference
  order = match reference {
    :orders([only]) | :line(only, _) => only
    else => fail rff.problem("a line number needs exactly one order")
  }

  number = read_named_line(rff, order)
  for other in with_line {
    if read_named_line(other, order) != number {
      fail other.problem("only one order line can be named")
    }
  }

  :line(order, number)
}

// Says whether a change's segments name nothing but this order and this line.
pub fn names_only(segments: [Segment], order: Str, number: Int) -> Bool {
  // A change has no groups, and its order is already known, so there are no levels to look through.
  no_levels: ProofOnly<List<List<Segment>>> = proof_only([])
  named = read_reference(segments, :orders([order]), no_levels)
  named == :orders([order]) or named == :line(order, number)
}

// RFF+LI has its number in either place, depending on the sender. If it's in the second, the first
// may repeat it or give the order's number.
fn read_named_line(rff: Segment, order: Str) -> Int {
  claim if succeeds { agrees_with(rff, order, result) }

  (first, second) = (rff.value(0, 1), rff.value(0, 2))
  number = read_line_number(rff, if second.is_empty() { first } else { second })
  if first != "" and first != order and first.parse_digits(10) != number {
    fail rff.problem("it names line {number} of order {order}, but also \"{first}\"")
  }

  number
}
