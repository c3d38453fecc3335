// Decides which notices count, when some replace, cancel or repeat others. The order in which they
// arrived plays no part.
import graph
import ./notices { Notice }
import ./problem { Problem }

part proofs/corrections

// `by` is the position of the notice that has the last word.
pub type Fate = counts | cancels | repeats | superseded(by: Size)

// A notice's number is only unique for its supplier.
data Name { supplier: Text, number: Text }

fn name_of(notice: Notice) -> Name {
  Name { supplier: notice.heading.supplier.id, number: notice.heading.number }
}

fn replaced_name(notice: Notice) -> Name? {
  Name { supplier: notice.heading.supplier.id, number: try notice.replaces }
}

// Returns each notice's fate.
pub fn fates(notices: [Notice]) -> List<Fate> {
  claim if succeeds { result.size == notices.size }

  // No cancellation counts, and nor does a notice that another supersedes.
  claim if succeeds {
    every at, fate in result {
      if fate is :counts { may_count(notices[at], notices) }
    }
  }

  claim if succeeds { counts_no_truck_twice(notices, result) }
  claim if succeeds { follows_last_words(notices, result) }
  claim if succeeds { has_one_last_word_each(notices, result) }

  // Unless another names it, a correction only loses if it's earlier at any time that it may have.
  claim if succeeds {
    every at, loser in notices {
      if result[at] is :superseded(by) and loser.function is not :original {
        loser.latest_time < notices[by].heading.issued
          or any other in notices { replaced_name(other) == name_of(loser) }
      }
    }
  }

  // The notices are refused just when some dispatch has no last word.
  claim succeeds == every at in 0..notices.size { is_settled(notices, at) }

  corrections = Corrections.of(notices)
  is_standing = notices.map(notice => not corrections.supersede(notice))
  dispatches = dispatch_ids(notices)
  latest = latest_standing(notices, is_standing, dispatches)

  var found = List<Fate>()
  for at, notice in notices {
    invariant found.size == at
    invariant every done in 0..at {
      latest.get(dispatches[done]) is some(last)
        and is_fate(found[done], notices, done, last)
        and (not stands(notices[done], notices) or yields_to(notices[done], notices[last]))
    }

    // If the dispatch has a last word, it's the latest standing notice, so nothing below fails.
    prove if is_settled(notices, at) {
      latest.get(dispatches[at]) is some(winner)
        and (not is_standing[at] or yields_to(notice, notices[winner]))
    }

    last = latest.get(dispatches[at])
      else fail conflict(notice, "its replacements replace each other in a circle")

    if at == last {
      found.push(if notice.function is :cancellation { :cancels } else { :counts })
    } else if notice == notices[last] {
      found.push(:repeats)
    } else {
      if is_standing[at] { check_rival(notice, notices[last]) }
      found.push(:superseded(last))
    }
  }

  // The latest standing notice is the last word that the claims ask for.
  prove every at in 0..notices.size {
    latest.get(dispatches[at]) is some(last)
      and is_same_dispatch(notices, at, last)
      and is_last_word(notices, last)
  }

  found
}

// Returns the position of the last word of each dispatch that has no original.
pub fn without_original(notices: [Notice], fates: [Fate]) -> List<Size> {
  proved require follows_last_words(notices, fates) and has_one_last_word_each(notices, fates)
  claim every last in result {
    last < notices.size and is_last_word(notices, last) and not has_original(notices, last)
  }

  // None is left out, and none is listed twice.
  claim every at in 0..notices.size {
    has_original(notices, at) or any last in result { is_same_dispatch(notices, at, last) }
  }

  claim every a, first in result {
    every b, second in result { a == b or not is_same_dispatch(notices, first, second) }
  }

  var beat_an_original = Set<Size>()
  for at, notice in notices {
    invariant every last: Size {
      beat_an_original.has(last) == any done in 0..at { is_original_of(notices, fates, done, last) }
    }

    if notice.function is :original and fates[at] is :superseded(by) { beat_an_original.add(by) }
  }

  var found = List<Size>()
  for at, notice in notices {
    invariant every last in found { last < at and is_orphan(notices, fates, last) }
    invariant every done in 0..at {
      if is_orphan(notices, fates, done) { found.has(done) }
    }

    proof originals_point_to_last_word(notices, fates, at)
    is_last_correction = fates[at] is :counts | :cancels and notice.function is not :original
    if is_last_correction and not beat_an_original.has(at) { found.push(at) }
  }

  found
}

spec fn has_original(notices: [Notice], at: Int) -> Bool {
  any other, notice in notices {
    notice.function is :original and is_same_dispatch(notices, at, other)
  }
}

pub spec fn may_count(notice: Notice, notices: [Notice]) -> Bool {
  notice.function is not :cancellation and stands(notice, notices)
}

spec fn stands(notice: Notice, notices: [Notice]) -> Bool {
  every other in notices { not supersedes(other, notice) }
}

spec fn supersedes(newer: Notice, older: Notice) -> Bool {
  is_later_version = newer.heading.number == older.heading.number
    and (older.function is :original or older.latest_time < newer.heading.issued)
  newer.function is not :original
    and newer.heading.supplier.id == older.heading.supplier.id
    and (is_later_version or newer.replaces == older.heading.number)
}

// Copies, versions and rival replacements are all linked.
spec fn are_linked(a: Notice, b: Notice) -> Bool {
  a.heading.supplier.id == b.heading.supplier.id
    and (mentions(b, a.heading.number) or (a.replaces is some(number) and mentions(b, number)))
}

spec fn mentions(notice: Notice, number: Str) -> Bool {
  notice.heading.number == number or notice.replaces == number
}

// Says that a chain of links joins two notices: however the notices are put in piles, these two
// share a pile as long as linked ones do.
spec fn is_same_dispatch(notices: [Notice], a: Int, b: Int) -> Bool {
  opaque
  every piles: List<Size> {
    if keeps_links(notices, piles) { piles.get(a) == piles.get(b) }
  }
}

spec fn keeps_links(notices: [Notice], piles: [Size]) -> Bool {
  piles.size == notices.size and every a in 0..notices.size {
    every b in 0..notices.size {
      if are_linked(notices[a], notices[b]) { piles[a] == piles[b] }
    }
  }
}

// Of all the copies and replacements of one dispatch, at most one counts.
pub spec fn counts_no_truck_twice(notices: [Notice], fates: [Fate]) -> Bool {
  every a, first in fates {
    every b, second in fates {
      if a != b and first is :counts and second is :counts {
        not are_linked(notices[a], notices[b]) and not is_same_dispatch(notices, a, b)
      }
    }
  }
}

// Each dispatch has a last word, which counts unless it's a cancellation.
pub spec fn follows_last_words(notices: [Notice], fates: [Fate]) -> Bool {
  fates.size == notices.size and every at in 0..notices.size {
    any last in 0..notices.size {
      is_same_dispatch(notices, at, last)
        and is_last_word(notices, last)
        and is_fate(fates[last], notices, last, last)
        and is_fate(fates[at], notices, at, last)
    }
  }
}

// Even if it was sent twice, only one copy has the last word.
pub spec fn has_one_last_word_each(notices: [Notice], fates: [Fate]) -> Bool {
  every a, first in fates {
    every b, second in fates {
      if a != b and first is :counts | :cancels and second is :counts | :cancels {
        not is_same_dispatch(notices, a, b)
      }
    }
  }
}

spec fn is_fate(fate: Fate, notices: [Notice], at: Int, last: Int) -> Bool {
  match fate {
    :counts => at == last and notices[at].function is not :cancellation
    :cancels => at == last and notices[at].function is :cancellation
    :repeats => at != last and notices[at] == notices[last]
    :superseded(by) => by == last and notices[at] != notices[last]
  }
}

spec fn is_settled(notices: [Notice], at: Int) -> Bool {
  any last in 0..notices.size {
    is_same_dispatch(notices, at, last) and is_last_word(notices, last)
  }
}

// Nothing supersedes this notice, and it beats each rival that nothing supersedes either.
spec fn is_last_word(notices: [Notice], last: Int) -> Bool {
  stands(notices[last], notices) and every at, rival in notices {
    if is_same_dispatch(notices, at, last) and stands(rival, notices) {
      yields_to(rival, notices[last])
    }
  }
}

spec fn yields_to(rival: Notice, winner: Notice) -> Bool {
  rival == winner or (rival.function is not :original and rival.latest_time < winner.heading.issued)
}

// An index of the replacements and cancellations.
data Corrections { latest: Map<Name, Moment>, retired: Set<Name> }

fn Corrections.of(notices: [Notice]) -> Corrections {
  claim every notice in notices { result.supersede(notice) == not stands(notice, notices) }

  // A correction that's superseded is named by another, or has a later version that stands.
  claim every notice in notices {
    notice.function is :original or stands(notice, notices) or any other in notices {
      replaced_name(other) == name_of(notice)
        or (name_of(other) == name_of(notice)
          and stands(other, notices)
          and notice.latest_time < other.heading.issued)
    }
  }

  var latest = Map<Name, Moment>(), retired = Set<Name>()
  for at, notice in notices {
    invariant every done in 0..at { is_indexed(notices[done], latest, retired) }
    invariant has_sources(notices, latest, retired)

    if notice.function is :original { continue }
    if replaced_name(notice) is some(name) { retired.add(name) }

    issued = notice.heading.issued
    if not (latest.get(name_of(notice)) is some(known) and issued <= known) {
      latest[name_of(notice)] = issued
    }
  }

  Corrections { latest, retired }
}

fn Corrections.supersede(self, notice: Notice) -> Bool {
  if @retired.has(name_of(notice)) { return true }
  corrected = @latest.get(name_of(notice)) else return false
  notice.function is :original or notice.latest_time < corrected
}

// Gives the same id to the notices that describe one dispatch: those that share a number, or are
// linked by replacements. Without this, two replacements of one notice would both count.
fn dispatch_ids(notices: [Notice]) -> List<Size> {
  claim result.size == notices.size
  claim every a in 0..notices.size {
    every b in 0..notices.size { (result[a] == result[b]) == is_same_dispatch(notices, a, b) }
  }

  var first_mention = Map<Name, Size>(), sets = graph.UnionFind.new()
  for at, notice in notices {
    invariant joins_only_dispatches(notices, sets)
    invariant every name, first in first_mention {
      first < notices.size and has_name(notices[first], name)
    }

    invariant every done in 0..at {
      is_joined(sets, done, first_mention.get(name_of(notices[done])))
        and (if replaced_name(notices[done]) is some(name) {
          is_joined(sets, done, first_mention.get(name))
        } else {
          true
        })
    }

    _ = sets.union(at, first_mention.get_or_insert(name_of(notice), at))
    if replaced_name(notice) is some(name) {
      _ = sets.union(at, first_mention.get_or_insert(name, at))
    }
  }

  ids = sets.labels(notices.size)
  prove keeps_links(notices, ids)
  ids
}

// Returns, for each dispatch, the position of its latest notice that nothing supersedes.
fn latest_standing(notices: [Notice], is_standing: [Bool], dispatches: [Size]) -> Map<Size, Size> {
  require is_standing.size == notices.size and dispatches.size == notices.size
  claim every id, last in result {
    last < notices.size and is_standing[last] and dispatches[last] == id
  }

  claim every at, notice in notices {
    if is_standing[at] {
      result.get(dispatches[at]) is some(last)
        and notice.heading.issued <= notices[last].heading.issued
    }
  }

  var latest = Map<Size, Size>()
  for at, notice in notices {
    is_beaten = latest.get(dispatches[at]) is some(known)
      and notice.heading.issued <= notices[known].heading.issued
    if is_standing[at] and not is_beaten { latest[dispatches[at]] = at }
  }

  latest
}

fn check_rival(rival: Notice, latest: Notice) {
  if rival.function is not :original and rival.latest_time < latest.heading.issued { return }

  // Two that can't be read may be copies, which differ only in where their mistake was found.
  if rival.contents is :unreadable(_) { _ = latest.lines() }

  if rival.function is :original {
    fail conflict(rival, "two different originals have this number")
  }

  tie = if rival.heading.issued == latest.heading.issued {
    "another replacement has the same time"
  } else {
    "it has no time, and another correction has the same day"
  }

  fail conflict(rival, "{tie}, so neither is the later one")
}

fn conflict(notice: Notice, message: Str) -> Problem {
  Problem { message }.inside("notice {notice.heading.number}")
}
