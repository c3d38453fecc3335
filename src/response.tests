import server/scenarios { read_file, run_command, write_file }
import ./main { with_tool }
import ./samples {
  cancellation_text, change_text, notice_text, only_message, order_text, pallet_order,
  product_table, replacement_text, statement_for, table_with_cases,
}
import ./segments { Bgm }
import ./statement { Statement }

const order =
  order_text("PO?+1", "LIN+1++COLA:EN'QTY+21:10:CS'LIN+2++GIN'QTY+21:3'LIN+3++CRATE'QTY+21:10'")

fn first_response(statement: Statement) -> Text {
  status = statement.orders[0]
  Text.from_latin1(response(status, statement.as_of(status)))
}

fn response_to(shipped: Str) -> Text {
  statement = statement_for([order, notice_text("DN1", shipped)])
  first_response(statement)
}

fn reference_in(text: Str) -> Text { Bgm(only_message(text).beginning()).number }

test "a response says what was ordered, shipped, substituted and is owed" {
  text = response_to("LIN+1++COLA'QTY+12:40'LIN+2++GIN'PIA+4+COLA'QTY+12:12'LIN+3++GIN'QTY+12:3'")
  expect text.replace(reference_in(text), "REF") == """
    UNA:+.? '
    UNB+UNOC:3+DEPOT:14+SHOP:14+270105:0800+REF'
    UNH+1+ORDRSP:D:96A:UN'
    BGM+231+REF+4'
    DTM+137:202701050800:203'
    RFF+ON:PO?+1'
    NAD+BY+SHOP::9'
    NAD+SU+DEPOT::9'
    LIN+1+3+COLA:EN'
    PIA+3+GIN'
    QTY+21:60:BO'
    QTY+12:52:BO'
    QTY+83:8:BO'
    RFF+AAK:DN1'
    LIN+2+5+GIN'
    QTY+21:3:BO'
    QTY+12:3:BO'
    QTY+83:0:BO'
    RFF+AAK:DN1'
    LIN+3+4+CRATE'
    QTY+21:10:PCE'
    UNS+S'
    CNT+2:3'
    UNT+22+1'
    UNZ+1+REF'

    """
}

test "an order is only accepted without amendment if it came in full, as it was ordered" {
  gin = "LIN+9++GIN'QTY+12:3'"
  function_for = [
    ("LIN+1++COLA'QTY+12:60'", "29"),
    ("LIN+1++COLA'QTY+12:59'", "4"),
    ("LIN+1++GIN'PIA+4+COLA'QTY+12:60'", "4"),
  ]

  for (cola, function) in function_for {
    expect Bgm(only_message(response_to(cola + gin)).beginning()).function == function
  }
}

test "the reference changes when the response does" {
  expect reference_in(response_to("")) == reference_in(response_to("LIN+1++CRATE'QTY+12:1'"))
  expect reference_in(response_to("")) != reference_in(response_to("LIN+1++COLA'QTY+12:1'"))
}

test "a canceled order's response has no lines, and isn't mistaken for an emptied order's" {
  text = first_response(statement_for([order, cancellation_text("PO?+1")]))
  expect text.replace(reference_in(text), "REF") == """
    UNA:+.? '
    UNB+UNOC:3+DEPOT:14+SHOP:14+270105:0900+REF'
    UNH+1+ORDRSP:D:96A:UN'
    BGM+231+REF+1'
    DTM+137:202701050900:203'
    RFF+ON:PO?+1'
    NAD+BY+SHOP::9'
    NAD+SU+DEPOT::9'
    UNS+S'
    CNT+2:0'
    UNT+9+1'
    UNZ+1+REF'

    """
  emptied = first_response(statement_for([order, replacement_text("PO?+1", "")]))
  expect reference_in(text) != reference_in(emptied)
}

test "each substitute is named once" {
  goods = "RFF+ON:PO?+1:1'LIN+1++GIN'QTY+12:1'LIN+2++RUM'QTY+12:2'LIN+3++GIN'QTY+12:4'"
  three_drinks = product_table + "\nRUM,Rum,drink,12,50"
  expect first_response(statement_for([order, notice_text("DN1", goods)], three_drinks))
    .contains("LIN+1+3+COLA:EN'\nPIA+3+GIN'\nPIA+3+RUM'\nQTY+21:60:BO'\nQTY+12:7:BO'")
}

fn first_date(files: [Text]) -> Text {
  statement = statement_for(files)
  "{statement.as_of(statement.orders[0])}"
}

test "a response is dated by its buyer's latest message, whichever file it's in" {
  late = notice_text("DN1", "", at: "202701061234")
  expect first_date([late, pallet_order, notice_text("DN2", "")]) == "2027-01-06T12:34:00.000Z"
  expect first_date([order_text("PO2", "", "20270109"), pallet_order, late])
    == "2027-01-09T00:00:00.000Z"
  expect first_date([pallet_order, late, notice_text("DN1", "", "5")]) == "2027-01-06T12:34:00.000Z"
  expect first_date([pallet_order, notice_text("DN1", "", "1", "20270107")])
    == "2027-01-07T00:00:00.000Z"
}

test "an amendment dates all of its own buyer's responses, whether or not it's applied" {
  (number, at) = (each("PO1", "PO2"), "202701081015")
  amendment = each(
    replacement_text(number, "", at),
    cancellation_text(number, at),
    change_text("CH1", "LIN+1+2'", at, number),
  )
  expect first_date([pallet_order, amendment]) == "2027-01-08T10:15:00.000Z"
  expect first_date([pallet_order, amendment.replace("SHOP", "BAR")]) == "2027-01-04T00:00:00.000Z"
}

test "a mistyped year on another buyer's notice doesn't change a response" with scenarios {
  with_tool(() => {
    expect run_command("-o alone -p p.csv order truck").exit_code == 0
    write_file("more", notice_text("DN2", "", at: "207201050800").replace("BY+SHOP", "BY+BAR"))
    expect run_command("-o out -p p.csv order truck more").exit_code == 0
    expect read_file("out/SHOP_PO1.edi") is some(text) and text.contains("DTM+137:202701050800:")
    expect read_file("out/SHOP_PO1.edi") == read_file("alone/SHOP_PO1.edi")
  })
}

test "a response is dated to the minute, and its reference follows its date" {
  status = statement_for([order]).orders[0]
  at = time.parse("2027-11-23T14:35:59Z") else panic("it's a real time")
  text = Text.from_latin1(response(status, at))
  expect text.contains("+271123:1435+") and text.contains("DTM+137:202711231435:203'")
  expect reference_in(text) != reference_in(Text.from_latin1(response(status, at + 1m)))
}

test "a file's name can't hold a path, or be shared by two orders" {
  heading = statement_for([order]).orders[0].heading
  expect file_name(Heading { ..heading, number: "../a_b-1" }) == "SHOP_%2E%2E%2Fa%5Fb-1.edi"
  expect file_name(Heading { ..heading, buyer: Party { id: "../a_b", agency: "" }, number: "1" })
    == "%2E%2E%2Fa%5Fb_1.edi"
}

// Wherever the input has a line break that's escaped, a response has one only after each segment.
test "no value can add a line to a response" {
  end = each("\n", "\r")
  truck = notice_text("DN1", "LIN+1++GIN:EN'PIA+4+COLA'QTY+12:12'")
  file = "UNA:+.? '{order}UNA:+.? '{truck}".replace("'", end)
  for at in 0..file.size {
    statement = statement_for(["{file[..at]}?{end}{file[at..]}"]) catch _ { continue }
    text = first_response(statement)
    expect not text.replace("'\n", "").contains(end)
  }
}

// Returns the first response's segments from its first LIN to its UNS, on one line.
fn lines_answered(files: [Text]) -> Text {
  text = first_response(statement_for(files, table_with_cases)).replace("\n", "")
  text.cut_text("NAD+SU+DEPOT::9'").1?.cut_text("UNS+").0 else panic("it names the supplier")
}

test "a LIN repeats the case code that was ordered, and its quantities stay in bottles" {
  by_case = order_text("PO1", "LIN+1++COLA6:EN'QTY+21:10'")
  truck = notice_text("DN1", each("LIN+1++COLA6'QTY+12:10'", "LIN+1++COLA'QTY+12:60'"))
  expect lines_answered([by_case, truck])
    == "LIN+1+5+COLA6:EN'QTY+21:60:BO'QTY+12:60:BO'QTY+83:0:BO'RFF+AAK:DN1'"
}

test "a substitute is named once by its own code, whichever it came under" {
  goods = "LIN+1++GIN12'PIA+4+COLA'QTY+12:1'LIN+2++GIN'PIA+4+COLA6'QTY+12:1'"
  expect lines_answered([order_text("PO1", "LIN+1++COLA'QTY+21:60'"), notice_text("DN1", goods)])
    == "LIN+1+3+COLA'PIA+3+GIN'QTY+21:60:BO'QTY+12:13:BO'QTY+83:47:BO'RFF+AAK:DN1'"
}

test "crates under a case code are still crates" {
  with_crates = order_text("PO1", "LIN+1++COLA'QTY+21:6'LIN+2++CRATE1'QTY+21:3'")
  truck = notice_text("DN1", "LIN+1++CRATE1'PIA+4+COLA6'QTY+12:3'RFF+ON:PO1{each("", ":1", ":2")}'")
  expect lines_answered([with_crates, truck])
    == "LIN+1+3+COLA'QTY+21:6:BO'QTY+12:0:BO'QTY+83:6:BO'LIN+2+4+CRATE1'QTY+21:3:PCE'"
}

test "a LIN repeats the code of the final line" {
  (first, last) = each(("COLA:SA", "COLA6:EN"), ("COLA6:EN", "COLA:SA"))
  files = [
    order_text("PO1", "LIN+1++{first}'QTY+21:1:CS'"),
    replacement_text("PO1", "LIN+1++{last}'QTY+21:1:CS'"),
  ]
  expect lines_answered(files) == "LIN+1+3+{last}'QTY+21:6:BO'QTY+12:0:BO'QTY+83:6:BO'"
}
