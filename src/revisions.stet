// Decides which notices count, when some replace, cancel or repeat others. The order in which they
// arrived plays no part.
import graph
import ./notices { Notice }
import ./problem { Problem }

// `by` is the position of the notice that has the last word.
pub type Fate = counts | cancels | repeats | superseded(by: Size)

// A notice's number is only unique for its supplier.
data Name { supplier: Text, number: Text }

fn name_of(notice: Notice) -> Name {
  Name { supplier: notice.heading.supplier.id, number: notice.heading.number }
}

fn replaced_name(notice: Notice) -> Name? {
  Name { supplier: notice.heading.supplier.id, number: try notice.replaces }
}

// Returns each notice's fate.
pub fn fates(notices: [Notice]) -> List<Fate> {
  // No cancellation counts, and nor does a notice that another supersedes.
  claim if succeeds { result.size == notices.size }
  claim if succeeds {
    every at, fate in result {
      if fate is :counts { may_count(notices[at], notices) }
    }
  }

  amendments = Amendments.of(notices)
  var found = List.filled(notices.size, Fate.repeats)
  for family in families(notices) {
    last = last_word(notices, family.filter(at => not amendments.supersede(notices[at])))
      else fail conflict(notices[family[0]], "its replacements replace each other in a circle")

    for at in family {
      if notices[at] != notices[last] { found[at] = :superseded(last) }
    }

    found[last] = if notices[last].function is :cancellation { :cancels } else { :counts }
  }

  found
}

spec fn may_count(notice: Notice, notices: [Notice]) -> Bool {
  notice.function is not :cancellation and every other in notices { not supersedes(other, notice) }
}

spec fn supersedes(newer: Notice, older: Notice) -> Bool {
  is_later_version = newer.heading.number == older.heading.number
    and (older.function is :original or older.heading.issued < newer.heading.issued)
  newer.function is not :original
    and newer.heading.supplier.id == older.heading.supplier.id
    and (is_later_version or newer.replaces == older.heading.number)
}

// An index of the replacements and cancellations.
data Amendments { latest: Map<Name, Moment>, retired: Set<Name> }

spec fn is_indexed(notice: Notice, latest: Map<Name, Moment>, retired: Set<Name>) -> Bool {
  if notice.function is :original { return true }
  (latest.get(name_of(notice)) is some(known) and notice.heading.issued <= known)
    and (if replaced_name(notice) is some(name) { retired.has(name) } else { true })
}

fn Amendments.of(notices: [Notice]) -> Amendments {
  claim every notice in notices { is_indexed(notice, result.latest, result.retired) }

  var latest = Map<Name, Moment>(), retired = Set<Name>()
  for notice in notices {
    if notice.function is :original { continue }
    if replaced_name(notice) is some(name) { retired.add(name) }

    issued = notice.heading.issued
    if not (latest.get(name_of(notice)) is some(known) and issued <= known) {
      latest[name_of(notice)] = issued
    }
  }

  Amendments { latest, retired }
}

fn Amendments.supersede(self, notice: Notice) -> Bool {
  if @retired.has(name_of(notice)) { return true }
  amended = @latest.get(name_of(notice)) else return false
  notice.function is :original or notice.heading.issued < amended
}

// Groups the positions of the notices that describe one dispatch: those that share a number, or
// are linked by replacements. Without this, two replacements of one notice would both count.
fn families(notices: [Notice]) -> List<List<Size>> {
  var ids = Map<Name, Size>(), sets = graph.UnionFind.new()
  for notice in notices {
    own = copy ids.get_or_insert(name_of(notice), ids.size)
    if replaced_name(notice) is some(name) {
      _ = sets.union(own, ids.get_or_insert(name, ids.size))
    }
  }

  var members = Map<Size, List<Size>>()
  for at, notice in notices {
    id = ids.get(name_of(notice)) else panic("each name was given an id")
    members.get_or_insert(sets.find(id), []).push(at)
  }

  members.values()
}

// Picks the latest of a family's notices that nothing supersedes.
fn last_word(notices: [Notice], candidates: [Size]) -> Size? {
  claim if succeeds and result is some(chosen) { candidates.has(chosen) }

  latest = try candidates.max_by(at => notices[at].heading.issued)
  for at in candidates {
    notice = notices[at]
    if notice == notices[latest] { continue }
    if notice.function is :original {
      fail conflict(notice, "two different originals have this number")
    }

    if notice.heading.issued == notices[latest].heading.issued {
      fail conflict(notice, "another replacement has the same time, so neither is the later one")
    }
  }

  latest
}

fn conflict(notice: Notice, message: Str) -> Problem {
  Problem { message }.inside("notice {notice.heading.number}")
}
