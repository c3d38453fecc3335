// Builds EDIFACT text for the tests, and runs it through the program.
import ./inbox { Inbox }
import ./interchange { Message, each_message }
import ./products { Catalog }
import ./report { report }
import ./statement { Statement, reconcile }

pub const product_table = """
  code,name,kind,bottles_per_case,cases_per_pallet
  COLA,Cola,drink,6,80
  GIN,Gin,drink,12,50
  CRATE,Crate,crate,,40
  """

pub const table_with_cases = """
  code,name,kind,bottles_per_case,cases_per_pallet,case_code
  COLA,Cola,drink,6,80,COLA6
  GIN,Gin,drink,12,50,GIN12
  CRATE,Crate,crate,,40,CRATE1
  """

pub fn sample_catalog() -> Catalog { Catalog.parse(table_with_cases) }

pub const parties = "NAD+BY+SHOP::9'NAD+SU+DEPOT::9'"

// Wraps a message's segments in an interchange, so the first of them is segment 3.
pub fn enveloped(kind: Str, body: Str) -> Text {
  count = body.count("'") - body.count("?'") + 2
  "UNB+UNOC:3+SHOP:14+DEPOT:14+270104:0900+1'UNH+1+{kind}:D:96A:UN'{body}UNT+{count}+1'UNZ+1+1'"
}

fn dtm(at: Str) -> Text {
  format = if at.size == 8 { 102 } else if at.size == 12 { 203 } else { 204 }
  "DTM+137:{at}:{format}'"
}

pub fn order_text(number: Str, lines: Str, at: Str = "20270104") -> Text {
  enveloped("ORDERS", "BGM+220+{number}+9'{dtm(at)}{parties}{lines}UNS+S'")
}

pub fn replacement_text(number: Str, lines: Str, at: Str = "202701050900") -> Text {
  enveloped("ORDERS", "BGM+220+{number}+5'{dtm(at)}{parties}{lines}UNS+S'")
}

pub fn cancellation_text(number: Str, at: Str = "202701050900", contents: Str = "") -> Text {
  enveloped("ORDERS", "BGM+220+{number}+1'{dtm(at)}{parties}{contents}UNS+S'")
}

pub fn change_text(number: Str, lines: Str, at: Str = "202701050900", order: Str = "PO1") -> Text {
  enveloped("ORDCHG", "BGM+230+{number}+4'{dtm(at)}RFF+ON:{order}'{parties}{lines}UNS+S'")
}

pub fn notice_text(
  number: Str,
  contents: Str,
  function: Str = "9",
  at: Str = "202701050800",
) -> Text {
  enveloped("DESADV", "BGM+351+{number}+{function}'{dtm(at)}{parties}{contents}")
}

// Line 1 is for 480 bottles of cola, and line 2 for 24 of gin.
pub const pallet_order = order_text("PO1", "LIN+2++GIN'QTY+21:2:CS'LIN+1++COLA'QTY+21:1:PF'")

// The truck brings all but one of the order's 60 bottles, 12 of them as a substitute.
pub const crated_order = order_text("PO1", "LIN+1++COLA:EN'QTY+21:10:CS'LIN+2++CRATE'QTY+21:10'")

pub const short_truck =
  notice_text("DN1", "LIN+1++COLA'QTY+12:47'LIN+2++GIN'PIA+4+COLA'QTY+12:1:CS'")

pub fn only_message(text: Str) -> Message {
  var messages = List<Message>()
  each_message(text, message => messages.push(message))
  expect messages.size == 1
  messages.remove(0)
}

fn inbox_for(files: [Text], catalog: Catalog) -> Inbox {
  var inbox = Inbox()
  for file in files { inbox.add_file(file, catalog) }
  inbox
}

pub fn statement_for(files: [Text], table_text: Str = product_table) -> Statement {
  catalog = Catalog.parse(table_text)
  reconcile(catalog, inbox_for(files, catalog))
}

// Returns what's owed on each line of each order.
pub fn owed(files: [Text]) -> List<Int> {
  statement_for(files).orders.flat_map(status => status.lines.map(line => Int(line.owed)))
}

pub fn report_for(files: [Text], table_text: Str = product_table) -> Text {
  report(statement_for(files, table_text))
}

// Returns the report, or why there is none.
pub fn outcome(files: [Text]) -> Text {
  report_for(files) catch problem { problem.message }
}

// Returns why the run is refused, or "accepted".
pub fn refusal(files: [Text], table_text: Str = product_table) -> Text {
  _ = statement_for(files, table_text) catch problem { return problem.message }
  "accepted"
}

// Like `refusal`, but the file is only read, and its messages aren't set against each other.
pub fn reading_refusal(file: Str) -> Text {
  _ = inbox_for([file], sample_catalog()) catch problem { return problem.message }
  "accepted"
}
