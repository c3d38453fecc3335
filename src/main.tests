// These tests run the real main on a simulated machine.
import tasks
import server/scenarios { CommandResult, check_all_or_nothing, read_file, run_command, write_file }
import ./samples {
  cancellation_text, change_text, notice_text, order_text, outcome, product_table, replacement_text,
  report_for, statement_for, table_with_cases,
}
import ./interchange
import ./batches { Batch }
import ./model { Model }

const order = order_text("PO1", "LIN+1++COLA:EN'QTY+21:10:CS'LIN+2++CRATE'QTY+21:10'")
const truck = notice_text("DN1", "LIN+1++COLA'QTY+12:47'LIN+2++GIN'PIA+4+COLA'QTY+12:1:CS'")

fn with_tool(scene: fn()) {
  files: [(Str, [u8])] = [("p.csv", product_table), ("order", order), ("truck", truck)]
  scenarios.run(main, autostart: false, files: files, scene)
}

fn refused(exit_code: u8, message: Str) -> CommandResult {
  CommandResult { exit_code, stderr: "segmatch: {message}\n" }
}

test "the report shows shortages and substitutions" with scenarios {
  expected = """
    Order PO1 of 2027-01-04 from SHOP: 1 bottle owed
    Line  Code   Product    Ordered  Shipped  Substituted  Owed  Notices
       1  COLA   Cola            60       47           12     1  DN1
       2  CRATE  Crate    10 crates        -            -     -
    Line 1: DN1 substituted 12 bottles of Gin (GIN)

    1 order, 1 short, 1 bottle owed

    """
  with_tool(() => {
    expect run_command("-o out -p p.csv order truck") == CommandResult { stdout: expected }
  })
}

test "the report lists what wasn't credited, and the notices that don't count" with scenarios {
  expected = """
    Shipped but not credited
    Buyer  Notice  Line  Code  Product  Count  Reason
    SHOP   DN3        1  GIN   Gin          5  not ordered
    SHOP   DN3        2  GIN   Gin          6  order PO7 wasn't found
    SHOP   DN3        3  GIN   Gin          7  order PO1 has no drink on line 2

    Notices that don't count
    DN1 of 2027-01-05 08:00:00 was canceled by DN2 of 2027-01-05 09:15:00

    1 order, 1 short, 60 bottles owed

    """
  strays = "LIN+1++GIN'QTY+12:5'LIN+2++GIN'QTY+12:6'RFF+ON:PO7'LIN+3++GIN'QTY+12:7'RFF+ON:PO1:2'"
  with_tool(() => {
    write_file(
      "more",
      notice_text("DN2", "RFF+ACW:DN1'", "1", "202701050915") + notice_text("DN3", strays),
    )
    result = run_command("-o out -p p.csv truck more order truck")
    expect result.stdout.cut_text("\n\n").1 == expected
  })
}

test "the report and the responses agree with a model, on made-up batches" (seed: u32)
    with scenarios {
  batch = Batch(seed, has_case_codes: each(false, true))
  expected = Model(batch)
  with_tool(() => {
    if batch.has_case_codes { write_file("p.csv", table_with_cases) }

    half = batch.interchanges.size / 2 + 1
    write_file("first", batch.interchanges[..half].join(""))
    write_file("second", batch.interchanges[half - 1..].join("\n"))
    result = run_command("-o out -p p.csv first second")
    expect result.stderr == "" and result.exit_code == 0
    expect result.stdout.lines()
        .filter(line => line != "")
        .map(line => line.words().list().join(" "))
      == expected.report()

    for purchase in batch.purchases {
      sent = read_file("out/{purchase.buyer}_{purchase.number.percent_encode()}.edi") else ""
      after_bgm = sent.cut_text("\nBGM+").1?.cut('\n').1
      expect after_bgm?.cut_text("\nCNT+").0 == expected.response(purchase)
    }
  })
}

// Returns the report, and then each response.
fn outputs(batch: Batch, table_text: Str) -> List<Text> {
  statement = statement_for(batch.interchanges, table_text)
  [report(statement)]
    + statement.orders.map(status => Text.from_latin1(response(status, statement.as_of(status))))
}

test "the same goods give the same report under either code" (seed: u32) {
  expect outputs(Batch(seed, has_case_codes: true), table_with_cases)[0]
    == outputs(Batch(seed, has_case_codes: false), product_table)[0]
}

test "a column of case codes that's empty or unused changes nothing" (seed: u32) {
  batch = Batch(seed, has_case_codes: false)
  emptied = table_with_cases.replace("COLA6", "").replace("GIN12", "").replace("CRATE1", "")
  expect outputs(batch, each(emptied, table_with_cases)) == outputs(batch, product_table)
}

test "wrong input is named, and nothing is printed or written" with scenarios {
  with_tool(() => {
    write_file("cut", truck[..truck.size - 8])
    expect run_command("-o out -p p.csv order cut")
      == refused(1, "cut: segment 1 (UNB): the file ends before its UNZ")
    write_file("latin.csv", concat([product_table, [0xe1]]))
    expect run_command("-o out -p latin.csv order")
      == refused(1, "latin.csv: it must be saved as UTF-8")
    write_file("twice.csv", "{product_table}\nGIN,Gin,drink,6,50")
    expect run_command("-o out -p twice.csv order")
      == refused(1, "twice.csv: product GIN is listed twice")
    expect run_command("-o out -p p.csv lost") == refused(2, `"lost": no such file or folder`)
    expect run_command(each("-o out order", "-o out -p p.csv", "-p p.csv order")).exit_code == 2
    expect read_file("out/SHOP_PO1.edi") is none
  })
}

test "control characters in a message don't reach the terminal" with scenarios {
  with_tool(() => {
    write_file("order", order.replace("PO1", "PO\u{1b}1"))
    write_file("truck", truck.replace("DN1+9", "DN\u{1b}1+{each(9, 5)}"))
    write_file("more", replacement_text("PO\u{1b}2", ""))
    result = run_command("-o out -p p.csv order truck more")
    expect result.exit_code == 0 and not result.stdout.contains("\u{1b}")
  })
}

test "a total may be larger than an Int" {
  var lines = ""
  for number in 1..=10_000 { lines.add("LIN+{number}++GIN'QTY+21:999999999999999'") }
  expect report_for([order_text("PO1", lines)])
    .ends_with("1 order, 1 short, 9999999999999990000 bottles owed\n")
}

test "each order gets a response, which the next run replaces" with scenarios {
  with_tool(() => {
    write_file("second", order_text("PO/2", ""))
    expect run_command("-o out -p p.csv order second").exit_code == 0
    expect read_file("out/SHOP_PO1.edi") is some(text) and text.contains("QTY+83:60:BO'")
    expect read_file("out/SHOP_PO%2F2.edi") is some(text) and text.contains("RFF+ON:PO/2'")
    expect run_command("-o out -p p.csv order truck").exit_code == 0
    expect read_file("out/SHOP_PO1.edi") is some(text) and text.contains("QTY+83:1:BO'")
  })
}

test "an input is never replaced, and a response that can't be written is reported" with scenarios {
  with_tool(() => {
    expect run_command("-o . -p p.csv order")
      == refused(2, "p.csv is an input, so it can't be in the --out folder")
    write_file("kept/SHOP_PO1.edi", order)
    expect run_command("-o kept -p p.csv truck kept/SHOP_PO1.edi")
      == refused(2, "kept/SHOP_PO1.edi is an input, so it can't be in the --out folder")
    expect read_file("kept/SHOP_PO1.edi") == order
    write_file("out/SHOP_PO1.edi/obstacle", "")
    result = run_command("-o out -p p.csv order")
    expect result.exit_code == 3 and result.stdout == ""
    expect result.stderr.starts_with("segmatch: not all of the responses were written: ")
  })
}

test "whatever fails, a response is the old one or the new one" with scenarios {
  with_tool(() => {
    expect run_command("-o out -p p.csv order").exit_code == 0
    check_all_or_nothing("-o out -p p.csv order truck")
  })
}

test "damaged input is answered or refused, with no panic" (changes: List<(u16, u8)>) {
  packed = notice_text(
    "DN2",
    "RFF+ACW:DN0'RFF+ON:PO1'CPS+1'PAC+2'CPS+2+1'PAC+3'LIN+1++COLA'QTY+52:1.5:CS'RFF+LI:1'",
    "5",
  )
  amendments = replacement_text("PO2", "LIN+1++GIN'QTY+21:5'")
    + change_text("CH1", "LIN+1+3+COLA'QTY+21:9:CS'LIN+2+2'LIN+3+1+GIN'QTY+21:5'")
    + cancellation_text("PO2", "20270106")
  var file = concat(["UNA:+.? '", order, truck, packed, each("", amendments)])
  for (position, byte) in changes.first_items(3) { file[Int(position) * 31 % file.size] = byte }

  catalog = Catalog.parse(product_table)
  var inbox = Inbox()
  inbox.add_file(file, catalog) catch _ { return }
  statement = reconcile(catalog, inbox) catch _ { return }
  expect report(statement).ends_with(" owed\n")
  for status in statement.orders {
    interchange.each_message(response(status, statement.as_of(status)), message => {
      expect message.body[2].value(0, 1) == status.heading.number
    })
  }
}

test "sending a notice again changes nothing, whatever is wrong with it" (changes: List<(u8, u8)>) {
  var segments: List<Text> = [
    "RFF+ON:PO1'", "CPS+1'", "PAC+2'", "LIN+1++COLA'", "QTY+52:3:CS'", "RFF+LI:1'",
  ]
  for (from, to) in changes.first_items(2) { segments[to % 6] = segments[from % 6] }

  notice = notice_text("DN1", segments.join(""), each("9", "5", "1"))
  others = each("", truck, notice_text("DN1", "", "5", "202701060800"))
  expect outcome([order, notice + others + notice]) == outcome([order, notice + others])
}

// Runs the command on the order and a file named "more".
fn expect_refusal(more: Str, message: Str) {
  with_tool(() => {
    write_file("more", more)
    expect run_command("-o out -p p.csv order more") == refused(1, message)
    expect read_file("out/SHOP_PO1.edi") is none
  })
}

test "1.000 is refused if the UNA's decimal mark is a comma" with scenarios {
  why = `segment 8 (QTY): "1.000" could mean thousands, as its mark isn't the UNA's decimal mark`
  (text, place) = each(
    (notice_text("DN1", "LIN+1++COLA'QTY+12:1.000'"), "notice DN1"),
    (order_text("PO2", "LIN+1++COLA'QTY+21:1.000'"), "more: order PO2"),
  )
  expect_refusal("UNA:+,? '{text}", "{place}: {why}")
}

test "a test interchange is refused, and its file is named" with scenarios {
  expect_refusal(
    truck.replace("0900+1'", "0900+1++++++1'"),
    "more: segment 1 (UNB): the interchange is marked as a test",
  )
}

test "a return is refused" with scenarios {
  expect_refusal(
    truck.replace("BGM+351", "BGM+35E::9"),
    `more: notice DN1: segment 3 (BGM): its type is "35E", and only 351 is a delivery`,
  )
}

test "an original that names another notice in an RFF+ACW is refused" with scenarios {
  expect_refusal(
    notice_text("DN2", "RFF+ACW:DN1'LIN+1++COLA'QTY+12:60'") + truck,
    "more: notice DN2: segment 7 (RFF): an original can't replace notice DN1",
  )
}

test "a deleted line is refused, in an order or in a notice that counts" with scenarios {
  (text, place) = each(
    (notice_text("DN1", "LIN+1+2+COLA'QTY+12:60'"), "notice DN1"),
    (order_text("PO2", "LIN+1+2+COLA'QTY+21:60'"), "more: order PO2"),
    (order_text("PO2", "LIN+1+2'"), "more: order PO2"),
  )
  expect_refusal(text, "{place}: segment 7 (LIN): the line is marked as deleted")
}

test "a cancellation with no time ties with a replacement of that day" with scenarios {
  replacement = notice_text("DN1", "LIN+1++COLA'QTY+12:50'", "5", "202701050900")
  expect_refusal(
    truck + replacement + notice_text("DN1", "", "1", "20270105"),
    "notice DN1: it has no time, and another correction has the same day, so neither is the later one",
  )
}

test "corrections with no original are listed, and the figures are kept" with scenarios {
  expected = """
    Order PO1 of 2027-01-04 from SHOP: 10 bottles owed
    Line  Code  Product  Ordered  Shipped  Substituted  Owed  Notices
       1  COLA  Cola         100       90            0    10  DN1 DN4 DN2 DN5

    Notices that don't count
    DN3 of 2027-01-05 07:00:00 was replaced by DN4 of 2027-01-05 09:00:00
    DN5 of 2027-01-05 12:00:00 was replaced by DN5 of 2027-01-05 13:00:00

    Corrections with no original
    DN2 of 2027-01-05 10:00:00 from DEPOT replaces DN7
    DN1 of 2027-01-05 11:00:00 from OTHER cancels DN1
    DN9 of 2027-01-05 11:00:00 from DEPOT cancels DN9
    DN5 of 2027-01-05 13:00:00 from DEPOT replaces DN5

    1 order, 1 short, 10 bottles owed

    """
  cola = "RFF+ON:PO1'LIN+1++COLA'QTY+12"
  mistyped = notice_text("DN2", "RFF+ACW:DN7'{cola}:20'", "5", "202701051000")
  files = [
    order_text("PO1", "LIN+1++COLA'QTY+21:100'"),
    notice_text("DN9", "{cola}:60'", "1", "202701051100"),
    notice_text("DN1", "{cola}:60'", "1", "202701051100").replace("SU+DEPOT", "SU+OTHER"),
    notice_text("DN1", "{cola}:60'"),
    mistyped,
    mistyped,
    notice_text("DN3", "{cola}:30'", "9", "202701050700"),
    notice_text("DN4", "RFF+ACW:DN3'{cola}:6'", "5", "202701050900"),
    notice_text("DN5", "{cola}:4'", "5", "202701051300"),
    notice_text("DN5", "{cola}:9'", "5", "202701051200"),
  ]
  with_tool(() => {
    write_file("all", each(files.join(""), files.reversed().join("")))
    expect run_command("-o out -p p.csv all") == CommandResult { stdout: expected }
  })
}

test "a mistyped year on another buyer's notice doesn't change a response" with scenarios {
  with_tool(() => {
    expect run_command("-o alone -p p.csv order truck").exit_code == 0
    write_file("more", notice_text("DN2", "", at: "207201050800").replace("BY+SHOP", "BY+BAR"))
    expect run_command("-o out -p p.csv order truck more").exit_code == 0
    expect read_file("out/SHOP_PO1.edi") is some(text) and text.contains("DTM+137:202701050800:")
    expect read_file("out/SHOP_PO1.edi") == read_file("alone/SHOP_PO1.edi")
  })
}

test "a later day's replacement settles a tie and a deleted line, in joined files" with scenarios {
  expected = """
    Order PO?1 of 2027-01-04 from SHOP: 25 bottles owed
    Line  Code  Product  Ordered  Shipped  Substituted  Owed  Notices
       1  COLA  Cola         100       75            0    25  DN1 DN2

    Notices that don't count
    DN2 of 2027-01-05 00:00:00 was replaced by DN2 of 2027-01-06 00:00:00
    DN2 of 2027-01-05 08:30:00 was replaced by DN2 of 2027-01-06 00:00:00
    DN2 of 2027-01-05 09:00:00 was replaced by DN2 of 2027-01-06 00:00:00

    1 order, 1 short, 25 bottles owed

    """
  cola = "RFF+ON:PO??1'LIN+1++COLA'QTY+12"
  files = [
    "UNA:+,! '" + order_text("PO?1", "LIN+1++COLA'QTY+21:100,000'"),
    notice_text("DN1", "{cola}:60.000'RFF+ON:PO??1:1'RFF+LI:1'"),
    notice_text("DN2", "RFF+ON:PO??1'LIN+1+2+COLA'QTY+12:30'", "5", "202701050900"),
    notice_text("DN2", "{cola}:60'", "1", "20270105"),
    notice_text("DN2", "{cola}:36'", "9", "202701050830"),
    "UNA:+.? '" + notice_text("DN2", "{cola}:2,5:CS'", "5", "20270106"),
  ]
  with_tool(() => {
    write_file("all", files.join(""))
    expect run_command("-o out -p p.csv all") == CommandResult { stdout: expected }
  })
}

// Runs the command on these files alone, in both directions.
fn expect_report(files: [Text], expected: Str) {
  with_tool(() => {
    write_file("all", each(files.join(""), files.reversed().join("")))
    expect run_command("-o out -p p.csv all") == CommandResult { stdout: expected }
  })
}

test "each amendment is listed once, by buyer, order and time" with scenarios {
  expected = """
    Order PO1 of 2027-01-04 from SHOP: complete
    Line  Code  Product  Ordered  Shipped  Substituted  Owed  Notices

    Order PO2 of 2027-01-06 from BAR: complete
    Line  Code  Product  Ordered  Shipped  Substituted  Owed  Notices

    Amendments to orders
    PO2 from BAR: PO2 of 2027-01-06 00:00:00 replaced it, with no original
    PO2 from BAR: PO2 of 2027-01-07 00:00:00 replaced it
    PO1 from SHOP: PO1 of 2027-01-05 09:00:00 replaced it

    2 orders, 0 short, 0 bottles owed

    """
  files = [
    order,
    replacement_text("PO1", ""),
    replacement_text("PO2", "", "20270107").replace("SHOP", "BAR"),
    replacement_text("PO2", "", "20270106").replace("SHOP", "BAR"),
    replacement_text("PO1", ""),
  ]
  expect_report(files, expected)
}

test "a canceled order has no table, and is counted in the totals" with scenarios {
  expected = """
    Order PO1 of 2027-01-04 from SHOP: canceled

    Order PO2 of 2027-01-05 from SHOP: canceled

    Amendments to orders
    PO1 from SHOP: PO1 of 2027-01-05 09:00:00 canceled it
    PO2 from SHOP: PO2 of 2027-01-05 09:00:00 canceled it, with no original

    2 orders, 0 short, 2 canceled, 0 bottles owed

    """
  expect_report([order, cancellation_text("PO1"), cancellation_text("PO2")], expected)
}

test "two changes to a line that may have one time are refused, despite a later replacement"
    with scenarios {
  expect_refusal(
    change_text("CH1", "LIN+1+3+COLA:EN'QTY+21:80'")
      + change_text("CH2", "LIN+1+3+COLA:EN'QTY+21:60'", "20270105")
      + replacement_text("PO1", "LIN+1++COLA:EN'QTY+21:40'", "202701060900"),
    "order PO1 from SHOP: CH2 of 2027-01-05 00:00:00 and CH1 of 2027-01-05 09:00:00"
      + " may have the same time, so neither is the later one",
  )
}

test "a replacement with a new number is refused" with scenarios {
  expect_refusal(
    replacement_text("PO2", "RFF+ON:PO1'LIN+1++COLA:EN'QTY+21:60'"),
    "more: segment 7 (RFF): order PO2 can't replace or cancel order PO1",
  )
}

test "a change whose RFF names another line than its LIN is refused" with scenarios {
  expect_refusal(
    change_text("CH1", "LIN+1+3+GIN:EN'QTY+21:12'RFF+ON:PO1:2'"),
    "more: segment 8 (LIN): it's for line 1 of order PO1, but an RFF under it names another",
  )
}

test "a colon in a plus's place is refused, and its segment is named" with scenarios {
  packed = "CPS+1'RFF+ON:PO2'PAC+2'CPS+2:1'PAC+5'LIN+1++COLA:EN'QTY+52:6'"
  (text, place, value) = each(
    (truck + truck.replace("DN1+9", "DN1:1"), "more: segment 16 (BGM)", "1"),
    (order.replace("PO1+9", "PO1:1"), "more: segment 3 (BGM)", "1"),
    (notice_text("DN1", packed), "notice DN1: segment 10 (CPS)", "1"),
    (notice_text("DN1", "RFF:ON:PO2'LIN+1++COLA'QTY+12:60'"), "notice DN1: segment 7 (RFF)", "ON"),
    (notice_text("DN2", "RFF:ACW:DN1'", "5") + truck, "more: segment 7 (RFF)", "ACW"),
    (truck.replace("PIA+4", "PIA:4"), "notice DN1: segment 10 (PIA)", "4"),
  )
  expect_refusal(text, "{place}: \"{value}\" is out of place, after a value that has no parts")
}

test "joined files are refused if the last is cut just after its UNA" with scenarios {
  expect_refusal("{truck}\nUNA:+.? '\n", "more: segment 14: the file ends after a UNA, with no UNB")
}
