// Reads a notice's lines, and follows their nested packing groups.
import ./fields {
  Item, before_first, check_action, read_item, read_quantity, sections_of, split_at,
}
import ./problem { Problem }
import ./products { Catalog }
import ./quantity { Count, Quantity }
import ./references { Reference, is_reference_in, read_reference }
import ./segments { Cps, Pac, Pia, Qty, Segment, find_one }

part packing_rules

pub data NoticeLine {
  item: Item,
  quantity: Quantity,  // the total, over all of its packs
  reference: Reference,
  substitute_for: Text?,
}

// The number of packs in a group, over all of the packs around it. A count that can't be used is
// only a problem if a line needs it, since most notices give totals.
type Packs = counted(Count) | unclear | too_many | damaged(Problem)

// What a packing group hands down to its lines, and to the groups inside it.
type Group {
  packs: Packs,
  has_own_count: Bool,
  reference: Reference,
  levels: ProofOnly<List<List<Segment>>>,
}
  claim @levels.size > 0 and is_reference_in(@reference, openings(@levels))
  claim if @packs is :counted(count) { packs_in(@levels) == count }

pub fn read_lines(body: [Segment], catalog: Catalog) -> List<NoticeLine> {
  claim if succeeds { are_lines_in(result, body, catalog) }

  (ungrouped, group_sections) = split_at(body, "CPS")
  (header, loose_lines) = split_at(ungrouped, "LIN")
  truck = Group {
    packs: if pacs_among(ungrouped).is_empty() { :counted(1) } else { :unclear },
    has_own_count: false,
    levels: proof_only([ungrouped]),
    reference: read_reference(header, :unnamed, proof_only([])),  // No level is around the header.
  }

  var lines = read_group_lines(loose_lines, truck, catalog), groups = Map<Text, Group>()
  for done, section in group_sections {
    invariant are_lines_at(lines, places(ungrouped, group_sections[..done]), catalog)
    invariant every at in 0..done {
      groups.get(group_sections[at][0].value(0, 0)) is some(known)
        and known.levels == levels(ungrouped, group_sections[..at + 1])
    }

    invariant every id, _ in groups {
      any at in 0..done { group_sections[at][0].value(0, 0) == id }
    }

    cps = section[0]
    stated = Cps(cps)
    id = cps.required("an id", stated.id)
    if groups.has(id) { fail cps.problem("there's already a group {id}") }

    // A parent has to come first, so groups can't form a cycle.
    parent = if stated.parent.is_empty() {
      truck
    } else {
      groups.get(stated.parent)
        else fail cps.problem("its parent {stated.parent} doesn't come before it")
    }

    (opening, line_sections) = split_at(section, "LIN")
    group = read_group(section, opening, parent)
    prove group.levels == levels(ungrouped, group_sections[..done + 1])
    lines.append(read_group_lines(line_sections, group, catalog))
    groups[id] = group
  }

  lines
}

// The opening is the part of the group's section that comes before its lines.
fn read_group(section: [Segment], opening: [Segment], parent: Group) -> Group {
  proved require opening == before_first(section, "LIN")
  claim if succeeds { result.levels == parent.levels + [section] }

  // A PAC that follows a line could be that line's, the next one's or the whole group's.
  has_own_count = not pacs_among(opening).is_empty()
  Group {
    packs: match pacs_among(section) {
      [] => parent.packs
      [pac] if has_own_count => parent.packs.times(pac)
      else => :unclear
    },
    has_own_count,
    reference: read_reference(opening, parent.reference, proof_only(openings(parent.levels))),
    levels: proof_only(parent.levels + [section]),
  }
}

fn pacs_among(segments: [Segment]) -> List<Segment> {
  segments.filter(segment => segment.tag == "PAC")
}

fn Packs.times(self, pac: Segment) -> Packs {
  stated = Pac(pac) catch problem { return :damaged(problem) }
  count = stated.count.parse_digits(10) else return :unclear
  :counted(outer) = self else return self
  product = outer.checked_mul(count) else return :too_many
  :counted(Count.of(product) else return :too_many)
}

fn read_group_lines(sections: [[Segment]], group: Group, catalog: Catalog) -> List<NoticeLine> {
  claim if succeeds {
    are_lines_at(result, sections.map(line => Place { around: group.levels, line }), catalog)
  }

  sections.map(section => read_line(section, group, catalog))
}

fn read_line(section: [Segment], group: Group, catalog: Catalog) -> NoticeLine {
  claim if succeeds {
    is_line_at(result, Place { around: group.levels, line: section }, catalog)
  }

  check_action(section[0])
  item = read_item(section[0])
  quantity = read_total(section, group, item.code, catalog)
  NoticeLine {
    item,
    quantity,
    reference: read_reference(section, group.reference, proof_only(openings(group.levels))),
    substitute_for: find_one(section, "PIA", "4")
      .map(pia => pia.required("a product code", Pia(pia).code)),
  }
}

fn read_total(section: [Segment], group: Group, code: Str, catalog: Catalog) -> Quantity {
  claim if succeeds {
    is_total(result, section, packs_in(group.levels), code, catalog)
  }

  segment = (find_one(section, "QTY", "12") else find_one(section, "QTY", "52"))
    else fail section[0].problem("it needs QTY+12 or QTY+52")
  qty = Qty(segment)
  if segment.is_a("QTY", "12") { return read_quantity(qty, code, catalog) }

  if not group.has_own_count {
    fail segment.problem("a quantity per pack needs a PAC in its group")
  }

  total = match group.packs {
    :counted(packs) => read_quantity(qty, code, catalog).times(packs)
    :too_many => none
    :damaged(problem) => fail problem
    :unclear =>
      fail segment.problem("a PAC around it is one of several, is out of place or has no count")
  }

  total else fail segment.problem("over all of its packs, it comes to more than 15 digits")
}
