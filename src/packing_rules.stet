// What a notice's packing groups mean, for the claims in packing.stet. The code hands counts and
// references down from each group, and these rules look up from each line.
part of packing

// A line's segments, and the levels around it: all that's in no group, and then each group inward.
// A level includes its lines.
spec data Place { around: List<List<Segment>>, line: List<Segment> }

// There's one line for each LIN, with the total and the reference that its place gives it, and none
// was deleted.
pub spec fn are_lines_in(lines: [NoticeLine], body: [Segment], catalog: Catalog) -> Bool {
  are_lines_at(lines, places(before_first(body, "CPS"), sections_of(body, "CPS")), catalog)
}

spec fn are_lines_at(lines: [NoticeLine], found: [Place], catalog: Catalog) -> Bool {
  lines.size == found.size and every at, line in lines { is_line_at(line, found[at], catalog) }
}

spec fn is_line_at(line: NoticeLine, place: Place, catalog: Catalog) -> Bool {
  opaque
  place.line.first() is some(lin)
    and lin.value(1, 0) != "2"
    and read_item(lin) returns item
    and line.item == item
    and is_total(line.quantity, place.line, packs_in(place.around), item.code, catalog)
    and is_reference_in(line.reference, openings(place.around) + [place.line])
}

// A reference that follows a LIN is that line's, and not its level's.
spec fn openings(around: [[Segment]]) -> [[Segment]] {
  around.map(level => before_first(level, "LIN"))
}

spec fn places(ungrouped: [Segment], groups: [[Segment]]) -> [Place] {
  if groups.size == 0 { return places_in(ungrouped, [ungrouped]) }

  last = groups.size - 1
  places(ungrouped, groups[..last]) + places_in(groups[last], levels(ungrouped, groups))
}

spec fn places_in(section: [Segment], around: [[Segment]]) -> [Place] {
  sections_of(section, "LIN").map(line => Place { around, line })
}

// Returns the levels from the outermost down to the last of these groups.
spec fn levels(ungrouped: [Segment], groups: [[Segment]]) -> [[Segment]] {
  claim result.size > 0
  decreases groups.size

  group = groups.last() else return [ungrouped]
  parent = groups[..groups.size - 1].find_where(earlier => is_parent(earlier, group))
  levels(ungrouped, if parent is some(at) { groups[..at + 1] } else { [] }) + [group]
}

spec fn is_parent(outer: [Segment], inner: [Segment]) -> Bool {
  outer.first() is some(a)
    and inner.first() is some(b)
    and b.value(1, 0) != ""
    and b.value(1, 0) == a.value(0, 0)
}

// Multiplies the groups' counts, and leaves no PAC out. So it's none if a group has several, or one
// that isn't a number, or if a PAC follows a line or is in no group.
spec fn packs_in(around: [[Segment]]) -> Int? {
  level = around.last() else return 1
  outer = try packs_in(around[..around.size - 1])
  pacs = pacs_on(level)
  if pacs.size == 0 { return outer }
  if pacs.size > 1 or around.size == 1 or pacs_on(before_first(level, "LIN")).size == 0 {
    return none
  }

  outer * try pacs[0].value(0, 0).parse_digits(10)
}

spec fn pacs_on(level: [Segment]) -> [Segment] { level.filter(segment => segment.tag == "PAC") }

// A QTY+12 is never multiplied. Without one, a QTY+52 is multiplied by all of the packs.
spec fn is_total(
  total: Quantity,
  line: [Segment],
  packs: Int?,
  code: Str,
  catalog: Catalog,
) -> Bool {
  if line.any(segment => segment.is_a("QTY", "12")) {
    return any qty in line {
      qty.is_a("QTY", "12") and is_multiple(total, qty, 1, code, catalog)
    }
  }

  packs is some(count) and any qty in line {
    qty.is_a("QTY", "52") and is_multiple(total, qty, count, code, catalog)
  }
}

spec fn is_multiple(
  total: Quantity,
  qty: Segment,
  times: Int,
  code: Str,
  catalog: Catalog,
) -> Bool {
  Qty(qty) returns clear
    and read_quantity(clear, code, catalog) returns stated
    and total.numerator == stated.numerator * times
    and total.denominator == stated.denominator
    and total.unit == stated.unit
}
