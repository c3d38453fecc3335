// What the loops in corrections.stet keep true.
part of corrections

spec fn is_indexed(notice: Notice, latest: Map<Name, Moment>, retired: Set<Name>) -> Bool {
  if notice.function is :original { return true }
  (latest.get(name_of(notice)) is some(known) and notice.heading.issued <= known)
    and (if replaced_name(notice) is some(name) { retired.has(name) } else { true })
}

// Each entry of the index comes from a replacement or a cancellation.
spec fn has_sources(notices: [Notice], latest: Map<Name, Moment>, retired: Set<Name>) -> Bool {
  (every name: Name {
    if latest.get(name) is some(issued) {
      any notice in notices {
        notice.function is not :original
          and name_of(notice) == name
          and notice.heading.issued == issued
      }
    }
  })
    and every name: Name {
      if retired.has(name) {
        any notice in notices {
          notice.function is not :original and replaced_name(notice) == name
        }
      }
    }
}

spec fn has_name(notice: Notice, name: Name) -> Bool {
  name_of(notice) == name or replaced_name(notice) == name
}

spec fn is_joined(sets: graph.UnionFind, at: Int, first: Size?) -> Bool {
  first is some(other) and sets.smallest_in_set(at) == sets.smallest_in_set(other)
}

// Each notice is of the same dispatch as the root of its set.
spec fn joins_only_dispatches(notices: [Notice], sets: graph.UnionFind) -> Bool {
  every piles: List<Size> {
    if keeps_links(notices, piles) {
      every at in 0..notices.size { piles.get(sets.smallest_in_set(at)) == piles[at] }
    }
  }
}

spec fn is_original_of(notices: [Notice], fates: [Fate], at: Int, last: Int) -> Bool {
  notices[at].function is :original and fates[at] is :superseded(by) and by == last
}

spec fn is_orphan(notices: [Notice], fates: [Fate], at: Int) -> Bool {
  fates[at] is :counts | :cancels and not has_original(notices, at)
}

// If a correction has the last word, the fate of each original in its dispatch names it.
proof fn originals_point_to_last_word(notices: [Notice], fates: [Fate], last: Int) {
  require follows_last_words(notices, fates) and has_one_last_word_each(notices, fates)
  require 0 <= last < notices.size
  claim is_same_dispatch(notices, last, last)
  claim if fates[last] is :counts | :cancels and notices[last].function is not :original {
    every at, notice in notices {
      is_original_of(notices, fates, at, last)
        == (notice.function is :original and is_same_dispatch(notices, last, at))
    }
  }
}
