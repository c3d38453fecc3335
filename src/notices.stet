// Reads DESADV messages, and which other notice each one replaces or cancels.
import ./fields { before_first, other_reference }
import ./headings { Function, Heading, read_heading }
import ./interchange { Message }
import ./packing { NoticeLine, are_lines_in, read_lines }
import ./problem { Problem }
import ./products { Catalog }
import ./segments { Bgm, Rff, Segment, find_one }

pub data Notice {
  heading: Heading,
  function: Function,
  replaces: Text?,      // another notice's number, if this one replaces or cancels it
  latest_time: Moment,  // For a correction with no time it's the day's end, and otherwise `issued`.
  contents: Contents,
} where heading.issued <= latest_time

// A mistake in the contents only matters if the notice counts, since a replacement may mend it.
pub type Contents = readable(List<NoticeLine>) | unreadable(Problem)

pub fn Notice.lines(self) -> [NoticeLine] {
  match @contents {
    :readable(lines) => lines
    :unreadable(problem) => fail problem.inside("notice {@heading.number}")
  }
}

pub fn read_notice(message: Message, catalog: Catalog) -> Notice {
  claim if succeeds
      and result.function is not :cancellation
      and result.contents is :readable(lines) {
    are_lines_in(lines, message.body, catalog)
  }

  // Only a delivery becomes a notice, so a return can't be credited, or replace or cancel one.
  claim if succeeds {
    message.body.first() is some(first) and first.value(0, 0) is "" | "351"
  }

  claim if succeeds { keeps_links_in(result, message.body) }

  bgm = message.beginning()
  header = message.body.split_where(segment => segment.tag is "CPS" | "LIN")[0]
  prove header == before_first(before_first(message.body, "CPS"), "LIN")
  (heading, function, latest_time) = read_heading(:notice, bgm, header)
  {
    check_type(bgm)
    if function is :original { check_original(header, heading.number) }
  } catch problem {
    fail problem.inside("notice {heading.number}")
  }

  Notice {
    heading,
    function,
    replaces: if function is :original { none } else { read_replaced(header, heading.number) },
    // An original's time never picks a winner, so its format can't make two copies differ.
    latest_time: if function is :original { heading.issued } else { latest_time },
    // A cancellation's lines mean nothing, so they can't make two copies of it differ.
    contents: if function is :cancellation {
      :readable([])
    } else {
      read_contents(message.body, catalog)
    },
  }
}

// The notice is linked to each number that its header gives in an RFF+ACW. If one were dropped,
// both notices would count.
spec fn keeps_links_in(notice: Notice, body: [Segment]) -> Bool {
  every rff in before_first(before_first(body, "CPS"), "LIN") {
    number = rff.value(0, 1)
    if rff.is_a("RFF", "ACW") and number != "" {
      notice.heading.number == number or notice.replaces == number
    }
  }
}

fn read_contents(body: [Segment], catalog: Catalog) -> Contents {
  Contents.readable(read_lines(body, catalog)) catch problem { :unreadable(problem) }
}

fn check_type(bgm: Segment) {
  document_type = Bgm(bgm).document_type
  if document_type is not "" | "351" {
    fail bgm.problem("its type is \"{document_type}\", and only 351 is a delivery")
  }
}

// An original that follows another notice may be the same truck, or a second one.
fn check_original(header: [Segment], own_number: Str) {
  claim if succeeds {
    every rff in header {
      if rff.is_a("RFF", "ACW") { rff.value(0, 1) == "" or rff.value(0, 1) == own_number }
    }
  }

  if other_reference(header, "ACW", own_number) is some(rff) {
    fail rff.problem("an original can't replace notice {Rff(rff).number}")
  }
}

fn read_replaced(header: [Segment], own_number: Str) -> Text? {
  rff = try (find_one(header, "RFF", "ACW") else find_one(header, "RFF", "AAK"))
  number = rff.required("a notice's number", Rff(rff).number)
  if number == own_number { none } else { number }
}
