// What every message says of itself: its number, function, date and parties.
import time
import ./segments { Bgm, Dtm, Nad, Segment, need_one }

// The agency says who issued the id, as 9 does for GS1.
pub data Party { id: Text, agency: Text }

pub data Heading {
  number: Text,
  issued: Moment,  // the sender's own clock, as no zone is given
  buyer: Party,
  supplier: Party,
}

// Tells apart the messages that share a number.
pub fn Heading.version(self) -> Text {
  "{@number} of {time.date(@issued)} {time.time_of_day(@issued)}"
}

pub type Function = original | replacement | cancellation

pub table Document | function_rule: Str {
  order            | "an order's function must be 9 (original), 5 (replace) or 1 (cancel)"
  change           | "a change's function must be 4 (change) or 9 (original)"
  notice           | "a notice's function must be 9 (original), 5 (replace) or 1 (cancel)"
}

// No change replaces or cancels another change, so each is an original.
table function_for_code(document: Document, code: Str) -> Function? {
  _                 | "" or "9" => :original
  :change           | "4"       => :original
  :order or :notice | "5"       => :replacement
  :order or :notice | "1"       => :cancellation
  _                 | _         => none
}

pub fn read_function(document: Document, bgm: Segment) -> Function {
  function_for_code(document, Bgm(bgm).function) else fail bgm.problem(document.function_rule)
}

// Returns the heading, the function and the latest time that the date may mean. That time isn't in
// the Heading, since an original with a date alone is a copy of one at midnight.
pub fn read_heading(
  document: Document,
  bgm: Segment,
  header: [Segment],
) -> (Heading, Function, Moment) {
  function = read_function(document, bgm)
  number = bgm.required("a document number", Bgm(bgm).number)
  (issued, latest_time) = read_times(need_one(bgm, header, "DTM", "137"))
  buyer = read_party(need_one(bgm, header, "NAD", "BY"))
  supplier = read_party(need_one(bgm, header, "NAD", "SU"))
  (Heading { number, issued, buyer, supplier }, function, latest_time)
}

fn read_party(nad: Segment) -> Party {
  Nad { id, agency } = Nad(nad)
  Party { id: nad.required("an id", id), agency: nad.repeatable(agency) }
}

// Returns the earliest and the latest time that it may mean. A date alone may be any time of that
// day, up to its last second.
fn read_times(dtm: Segment) -> (Moment, Moment) {
  Dtm { digits, format } = Dtm(dtm)
  earliest = parse_time(digits, format)
    else fail dtm.problem("expected a real date, in format 102, 203 or 204")
  (earliest, earliest + if format == "102" { 24h - 1s } else { 0s })
}

// The formats are CCYYMMDD, and that with HHMM or HHMMSS after it.
fn parse_time(digits: Str, format: Str) -> Moment? {
  if (format, digits.size) is not ("102", 8) | ("203", 12) | ("204", 14) { return none }
  n = try digits.pad_end(14, '0').parse_digits(10)
  date = try time.Date.of(n / 10_000_000_000, n / 100_000_000 % 100, n / 1_000_000 % 100)
  (hour, minute, second) = (n / 10_000 % 100, n / 100 % 100, n % 100)
  if hour > 23 or minute > 59 or second > 59 { return none }
  date.start_of_day() + 1h * hour + 1m * minute + 1s * second
}

expect parse_time("20270104", "102") == time.parse("2027-01-04T00:00:00Z")
expect parse_time("202701041530", "203") == time.parse("2027-01-04T15:30:00Z")
expect parse_time("99991231235959", "204") == time.parse("9999-12-31T23:59:59Z")
expect parse_time(each("20270229", "2027014", "2027010x", "202701041530"), "102") is none
expect parse_time(each("20270104240000", "20270104006000", "20270104000060"), "204") is none
