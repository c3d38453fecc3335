// Reads DESADV messages, and follows their nested packing groups.
import ./fields {
  Item, before_first, check_action, check_mark, find_one, need_one, other_reference, read_item,
  read_line_number, read_quantity, rff_components, split_at,
}
import ./headings { Function, Heading, read_heading }
import ./interchange { Message }
import ./packing_rules {
  Place, are_lines_at, are_lines_in, is_line_at, is_total, levels, openings, packs_in, places,
  places_in,
}
import ./problem { Problem }
import ./products { Catalog }
import ./quantity { Count, Quantity }
import ./references { Reference, is_reference_in, read_reference }
import ./segments { Segment }

pub data Notice {
  heading: Heading,
  function: Function,
  replaces: Text?,      // another notice's number, if this one replaces or cancels it
  latest_time: Moment,  // For a correction with no time it's the day's end, and otherwise `issued`.
  contents: Contents,
} where heading.issued <= latest_time

// A mistake in the contents only matters if the notice counts, since a replacement may mend it.
pub type Contents = readable(List<NoticeLine>) | unreadable(Problem)

pub fn Notice.lines(self) -> [NoticeLine] {
  match @contents {
    :readable(lines) => lines
    :unreadable(problem) => fail problem.inside("notice {@heading.number}")
  }
}

pub data NoticeLine {
  item: Item,
  quantity: Quantity,  // the total, over all of its packs
  reference: Reference,
  substitute_for: Text?,
}

// The number of packs in a group, over all of the packs around it. A count that can't be used is
// only a problem if a line needs it, since most notices give totals.
type Packs = counted(Count) | unclear | too_many | damaged(Problem)

// What a packing group hands down to its lines, and to the groups inside it.
type Group {
  packs: Packs,
  has_own_count: Bool,
  reference: Reference,
  levels: ProofOnly<List<List<Segment>>>,
}
  claim @levels.size > 0 and is_reference_in(@reference, openings(@levels))
  claim if @packs is :counted(count) { packs_in(@levels) == count }

pub fn read_notice(message: Message, catalog: Catalog) -> Notice {
  claim if succeeds
      and result.function is not :cancellation
      and result.contents is :readable(lines) {
    are_lines_in(lines, message.body, catalog)
  }

  // Only a delivery becomes a notice, so a return can't be credited, or replace or cancel one.
  claim if succeeds {
    message.body.first() is some(first) and first.value(0) is "" | "351"
  }

  claim if succeeds { keeps_links_in(result, message.body) }

  bgm = message.beginning()
  header = message.body.split_where(segment => segment.tag is "CPS" | "LIN")[0]
  prove header == before_first(before_first(message.body, "CPS"), "LIN")
  (heading, function, latest_time) = read_heading(:notice, bgm, header)
  {
    check_type(bgm)
    if function is :original { check_original(header, heading.number) }
  } catch problem {
    fail problem.inside("notice {heading.number}")
  }

  Notice {
    heading,
    function,
    replaces: if function is :original { none } else { read_replaced(header, heading.number) },
    // An original's time never picks a winner, so its format can't make two copies differ.
    latest_time: if function is :original { heading.issued } else { latest_time },
    // A cancellation's lines mean nothing, so they can't make two copies of it differ.
    contents: if function is :cancellation {
      :readable([])
    } else {
      read_contents(message.body, catalog)
    },
  }
}

// The notice is linked to each number that its header gives in an RFF+ACW. If one were dropped,
// both notices would count.
spec fn keeps_links_in(notice: Notice, body: [Segment]) -> Bool {
  every rff in before_first(before_first(body, "CPS"), "LIN") {
    number = rff.value(0, 1)
    if rff.is_a("RFF", "ACW") and number != "" {
      notice.heading.number == number or notice.replaces == number
    }
  }
}

fn read_contents(body: [Segment], catalog: Catalog) -> Contents {
  Contents.readable(read_lines(body, catalog)) catch problem { :unreadable(problem) }
}

fn read_lines(body: [Segment], catalog: Catalog) -> List<NoticeLine> {
  claim if succeeds { are_lines_in(result, body, catalog) }

  (ungrouped, group_sections) = split_at(body, "CPS")
  (header, loose_lines) = split_at(ungrouped, "LIN")
  truck = Group {
    packs: if pacs_among(ungrouped).is_empty() { :counted(1) } else { :unclear },
    has_own_count: false,
    levels: proof_only([ungrouped]),
    reference: read_reference(header, :unnamed, proof_only([])),  // No level is around the header.
  }

  var lines = read_group_lines(loose_lines, truck, catalog), groups = Map<Text, Group>()
  for done, section in group_sections {
    invariant are_lines_at(lines, places(ungrouped, group_sections[..done]), catalog)
    invariant every at in 0..done {
      groups.get(group_sections[at][0].value(0)) is some(known)
        and known.levels == levels(ungrouped, group_sections[..at + 1])
    }

    invariant every id, _ in groups {
      any at in 0..done { group_sections[at][0].value(0) == id }
    }

    cps = section[0]
    cps.check_parts()
    id = cps.required("an id", 0)
    if groups.has(id) { fail cps.problem("there's already a group {id}") }

    // A parent has to come first, so groups can't form a cycle.
    parent = if cps.value(1).is_empty() {
      truck
    } else {
      groups.get(cps.value(1))
        else fail cps.problem("its parent {cps.value(1)} doesn't come before it")
    }

    (opening, line_sections) = split_at(section, "LIN")
    group = read_group(section, opening, parent)
    prove group.levels == levels(ungrouped, group_sections[..done + 1])
    lines.append(read_group_lines(line_sections, group, catalog))
    groups[id] = group
  }

  lines
}

fn check_type(bgm: Segment) {
  if bgm.value(0) is not "" | "351" {
    fail bgm.problem("its type is \"{bgm.value(0)}\", and only 351 is a delivery")
  }
}

// An original that follows another notice may be the same truck, or a second one.
fn check_original(header: [Segment], own_number: Str) {
  claim if succeeds {
    every rff in header {
      if rff.is_a("RFF", "ACW") { rff.value(0, 1) == "" or rff.value(0, 1) == own_number }
    }
  }

  if other_reference(header, "ACW", own_number) is some(rff) {
    fail rff.problem("an original can't replace notice {rff.value(0, 1)}")
  }
}

fn read_replaced(header: [Segment], own_number: Str) -> Text? {
  rff = try (find_one(header, "RFF", "ACW") else find_one(header, "RFF", "AAK"))
  rff.check_size(rff_components)
  number = rff.required("a notice's number", 0, 1)
  if number == own_number { none } else { number }
}

// The opening is the part of the group's section that comes before its lines.
fn read_group(section: [Segment], opening: [Segment], parent: Group) -> Group {
  proved require opening == before_first(section, "LIN")
  claim if succeeds { result.levels == parent.levels + [section] }

  // A PAC that follows a line could be that line's, the next one's or the whole group's.
  has_own_count = not pacs_among(opening).is_empty()
  Group {
    packs: match pacs_among(section) {
      [] => parent.packs
      [pac] if has_own_count => parent.packs.times(pac)
      else => :unclear
    },
    has_own_count,
    reference: read_reference(opening, parent.reference, proof_only(openings(parent.levels))),
    levels: proof_only(parent.levels + [section]),
  }
}

fn pacs_among(segments: [Segment]) -> List<Segment> {
  segments.filter(segment => segment.tag == "PAC")
}

fn Packs.times(self, pac: Segment) -> Packs {
  pac.check_parts() catch problem { return :damaged(problem) }
  count = pac.value(0).parse_digits(10) else return :unclear
  :counted(outer) = self else return self
  product = outer.checked_mul(count) else return :too_many
  :counted(Count.of(product) else return :too_many)
}

fn read_group_lines(sections: [[Segment]], group: Group, catalog: Catalog) -> List<NoticeLine> {
  claim if succeeds {
    are_lines_at(result, sections.map(line => Place { around: group.levels, line }), catalog)
  }

  sections.map(section => read_line(section, group, catalog))
}

fn read_line(section: [Segment], group: Group, catalog: Catalog) -> NoticeLine {
  claim if succeeds {
    is_line_at(result, Place { around: group.levels, line: section }, catalog)
  }

  check_action(section[0])
  item = read_item(section[0])
  quantity = read_total(section, group, item.code, catalog)
  NoticeLine {
    item,
    quantity,
    reference: read_reference(section, group.reference, proof_only(openings(group.levels))),
    substitute_for: find_one(section, "PIA", "4").map(pia => pia.required("a product code", 1)),
  }
}

fn read_total(section: [Segment], group: Group, code: Str, catalog: Catalog) -> Quantity {
  claim if succeeds {
    is_total(result, section, packs_in(group.levels), code, catalog)
  }

  qty = (find_one(section, "QTY", "12") else find_one(section, "QTY", "52"))
    else fail section[0].problem("it needs QTY+12 or QTY+52")
  check_mark(qty)
  if qty.is_a("QTY", "12") { return read_quantity(qty, code, catalog) }

  if not group.has_own_count {
    fail qty.problem("a quantity per pack needs a PAC in its group")
  }

  total = match group.packs {
    :counted(packs) => read_quantity(qty, code, catalog).times(packs)
    :too_many => none
    :damaged(problem) => fail problem
    :unclear =>
      fail qty.problem("a PAC around it is one of several, is out of place or has no count")
  }

  total else fail qty.problem("over all of its packs, it comes to more than 15 digits")
}
