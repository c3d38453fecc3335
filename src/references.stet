// Reads the RFFs that name an order or one of its lines, in a notice or a change.
import ./fields { read_line_number }
import ./segments { Rff, Segment }

part reference_rules

// What a message says that some goods are for.
pub type Reference = line(order: Text, number: Int) | orders(List<Text>) | unnamed

// `inherited` holds unless the segments name something themselves. `around` has the levels that it
// came from, only so that the claim can say that the innermost reference wins.
pub fn read_reference(
  segments: [Segment],
  inherited: Reference,
  around: ProofOnly<List<List<Segment>>>,
) -> Reference {
  claim if succeeds and is_reference_in(inherited, around) {
    is_reference_in(result, around + [segments])
  }

  claim if succeeds { heeds_line_references(result, segments) }

  with_line = line_references(segments)
  numbers = order_numbers(segments)
  reference: Reference = if numbers.is_empty() {
    inherited
  } else {
    :orders(Set.of(numbers).keys())
  }

  [rff, ..] = with_line else return reference
  order = match reference {
    :orders([only]) | :line(only, _) => only
    else => fail rff.problem("a line number needs exactly one order")
  }

  number = read_named_line(rff, order)
  for other in with_line {
    if read_named_line(other, order) != number {
      fail other.problem("only one order line can be named")
    }
  }

  :line(order, number)
}

// Says whether a change's segments name nothing but this order and this line.
pub fn names_only(segments: [Segment], order: Str, number: Int) -> Bool {
  // A change has no groups, and its order is already known, so there are no levels to look through.
  no_levels: ProofOnly<List<List<Segment>>> = proof_only([])
  named = read_reference(segments, :orders([order]), no_levels)
  named == :orders([order]) or named == :line(order, number)
}

fn line_references(segments: [Segment]) -> List<Segment> {
  claim if succeeds { result == segments.filter(rff => names_line(rff)) }

  var found = List<Segment>()
  for done, rff in segments {
    invariant found == segments[..done].filter(earlier => names_line(earlier))

    if not (rff.is_a("RFF", "ON") or rff.is_a("RFF", "LI")) { continue }
    stated = Rff(rff)
    if stated.line != "" or rff.is_a("RFF", "LI") { found.push(rff) }
  }

  found
}

fn order_numbers(segments: [Segment]) -> List<Text> {
  claim if succeeds { result == orders_on(segments) }

  var numbers = List<Text>()
  for rff in segments {
    if rff.is_a("RFF", "ON") {
      numbers.push(rff.required("an order number", Rff(rff).number))
    }
  }

  numbers
}

// RFF+LI has its number in either place, depending on the sender. If it's in the second, the first
// may repeat it or give the order's number.
fn read_named_line(rff: Segment, order: Str) -> Int {
  claim if succeeds { agrees_with(rff, order, result) }

  Rff { number: first, line: second } = Rff(rff)
  number = read_line_number(rff, if second.is_empty() { first } else { second })
  if first != "" and first != order and first.parse_digits(10) != number {
    fail rff.problem("it names line {number} of order {order}, but also \"{first}\"")
  }

  number
}
