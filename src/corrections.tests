import ./fields { Heading, Party }
import ./notices { Function }

fn version(
  number: Str,
  function: Function,
  hour: Int,
  replaces: Text? = none,
  supplier: Str = "DEPOT",
) -> Notice {
  heading = Heading {
    number,
    issued: Moment.epoch() + 1h * hour,
    buyer: Party { id: "SHOP", agency: "" },
    supplier: Party { id: supplier, agency: "" },
  }

  Notice { heading, function, replaces, latest_time: heading.issued, contents: :readable([]) }
}

fn refusal(notices: [Notice]) -> Text {
  _ = fates(notices) catch problem { return problem.message }
  "accepted"
}

const original = version("A", :original, 1)

test "a replacement beats its original, even if it's dated earlier or comes first" {
  replacement = version("A", :replacement, each(0, 1, 2))
  expect fates([original, replacement]) == [:superseded(1), :counts]
  expect fates([replacement, original]) == [:counts, :superseded(0)]
}

test "the latest replacement wins, under the same number or new ones" {
  expect fates([original, version("A", :replacement, 3), version("A", :replacement, 2)])
    == [:superseded(1), :counts, :superseded(1)]
  expect fates([version("B", :replacement, 3, "A"), version("C", :replacement, 2, "A")])
    == [:counts, :superseded(0)]
}

test "a chain is followed, whatever its times" {
  expect fates([
    original,
    version("B", :replacement, 3, "A"),
    version("C", :replacement, each(2, 3, 4), "B"),
  ]) == [:superseded(2), :superseded(2), :counts]
}

test "of two rival chains, only the one that ends later counts" {
  expect fates([
    version("D", :replacement, 3, "B"),
    version("B", :replacement, 9, "A"),
    version("C", :replacement, 4, "A"),
  ]) == [:superseded(2), :superseded(2), :counts]
}

test "canceling a replacement doesn't bring the original back" {
  expect fates([original, version("B", :replacement, 2, "A"), version("B", :cancellation, 3)])
    == [:superseded(2), :superseded(2), :cancels]
}

test "a notice that's sent twice counts once" {
  expect fates([original, original]) == [:counts, :repeats]
}

test "unrelated notices all count" {
  others = [version("B", :replacement, 1), version("A", :replacement, 2, supplier: "OTHER")]
  expect fates([original] + others) == [:counts, :counts, :counts]
  expect fates([]) == []
}

test "a conflict is refused, until a replacement settles it" {
  later = version("A", :replacement, 9)
  twins = [original, version("A", :original, 2)]
  expect refusal(twins) == "notice A: two different originals have this number"
  expect fates(twins + [later]) == [:superseded(2), :superseded(2), :counts]

  tied = [version("A", :replacement, 2), version("A", :cancellation, 2)]
  expect refusal(tied)
    == "notice A: another replacement has the same time, so neither is the later one"
  expect fates(tied + [later]) == [:superseded(2), :superseded(2), :counts]

  expect refusal([version("A", :replacement, 1, "B"), version("B", :replacement, 2, "A")])
    == "notice A: its replacements replace each other in a circle"
}

type Number = a | b | c | d
type Hour = Int where 0 <= it <= 5
data Sketch { number: Number, function: Function, hour: Hour, replaces: Number? }

fn counted(notices: [Notice]) -> List<Notice>? {
  found = fates(notices) catch _ { return none }
  var kept = List<Notice>()
  for at, notice in notices {
    if found[at] is :counts { kept.push(notice) }
  }

  kept.sorted_by(notice => notice.heading.number[..])
}

test "arrival order and resending change nothing, and a number counts at most once" (
  sketches: List<Sketch>,
) {
  notices = sketches.first_items(6).map(sketch => {
    is_linked = sketch.function is not :original and sketch.replaces != sketch.number
    version(
      sketch.number.name,
      sketch.function,
      sketch.hour,
      if is_linked and sketch.replaces is some(other) { other.name } else { none },
    )
  })

  expect counted(notices.reversed()) == counted(notices)
  expect counted(notices + notices) == counted(notices)
  if counted(notices) is some(kept) {
    expect Set.of(kept.map(notice => name_of(notice))).size == kept.size
  }
}
