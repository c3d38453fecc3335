// These tests run the real main on a simulated machine.
import tasks
import server/scenarios { CommandResult, check_all_or_nothing, read_file, run_command, write_file }
import ./samples {
  cancellation_text, change_text, crated_order, notice_text, order_text, outcome, product_table,
  replacement_text, report_for, short_truck, statement_for, table_with_cases,
}
import ./interchange
import ./batches { Batch }
import ./model { Model }

fn with_tool(scene: fn()) {
  files: [(Str, [u8])] = [("p.csv", product_table), ("order", crated_order), ("truck", short_truck)]
  scenarios.run(main, autostart: false, files: files, scene)
}

fn refused(exit_code: u8, message: Str) -> CommandResult {
  CommandResult { exit_code, stderr: "segmatch: {message}\n" }
}

// Runs the command on these files alone: apart, joined, and joined in reverse.
pub fn expect_report(files: [Text], expected: Str, table_text: Str = product_table) {
  given: List<Text> = each(copy files, [files.join("")], [files.reversed().join("")])
  with_tool(() => {
    write_file("p.csv", table_text)
    var command = "-o out -p p.csv"
    for at, file in given {
      write_file("file{at}", file)
      command.add(" file{at}")
    }

    expect run_command(command) == CommandResult { stdout: expected }
  })
}

// Runs the command on `crated_order` and a file named "more".
pub fn expect_refusal(more: Str, message: Str) {
  with_tool(() => {
    write_file("more", more)
    expect run_command("-o out -p p.csv order more") == refused(1, message)
    expect read_file("out/SHOP_PO1.edi") is none
  })
}

test "the report and the responses agree with a model, on made-up batches" (seed: u32)
    with scenarios {
  batch = Batch(seed, has_case_codes: each(false, true))
  expected = Model(batch)
  with_tool(() => {
    if batch.has_case_codes { write_file("p.csv", table_with_cases) }

    half = batch.interchanges.size / 2 + 1
    write_file("first", batch.interchanges[..half].join(""))
    write_file("second", batch.interchanges[half - 1..].join("\n"))
    result = run_command("-o out -p p.csv first second")
    expect result.stderr == "" and result.exit_code == 0
    expect result.stdout.lines()
        .filter(line => line != "")
        .map(line => line.words().list().join(" "))
      == expected.report()

    for purchase in batch.purchases {
      sent = read_file("out/{purchase.buyer}_{purchase.number.percent_encode()}.edi") else ""
      after_bgm = sent.cut_text("\nBGM+").1?.cut('\n').1
      expect after_bgm?.cut_text("\nCNT+").0 == expected.response(purchase)
    }
  })
}

// Returns the report, and then each response.
fn outputs(batch: Batch, table_text: Str) -> List<Text> {
  statement = statement_for(batch.interchanges, table_text)
  [report(statement)]
    + statement.orders.map(status => Text.from_latin1(response(status, statement.as_of(status))))
}

test "the same goods give the same report under either code" (seed: u32) {
  expect outputs(Batch(seed, has_case_codes: true), table_with_cases)[0]
    == outputs(Batch(seed, has_case_codes: false), product_table)[0]
}

test "a column of case codes that's empty or unused changes nothing" (seed: u32) {
  batch = Batch(seed, has_case_codes: false)
  emptied = table_with_cases.replace("COLA6", "").replace("GIN12", "").replace("CRATE1", "")
  expect outputs(batch, each(emptied, table_with_cases)) == outputs(batch, product_table)
}

test "wrong input is named, and nothing is printed or written" with scenarios {
  with_tool(() => {
    write_file("cut", short_truck[..short_truck.size - 8])
    expect run_command("-o out -p p.csv order cut")
      == refused(1, "cut: segment 1 (UNB): the file ends before its UNZ")
    write_file("latin.csv", concat([product_table, [0xe1]]))
    expect run_command("-o out -p latin.csv order")
      == refused(1, "latin.csv: it must be saved as UTF-8")
    write_file("twice.csv", "{product_table}\nGIN,Gin,drink,6,50")
    expect run_command("-o out -p twice.csv order")
      == refused(1, "twice.csv: product GIN is listed twice")
    expect run_command("-o out -p p.csv lost") == refused(2, `"lost": no such file or folder`)
    expect run_command(each("-o out order", "-o out -p p.csv", "-p p.csv order")).exit_code == 2
    expect read_file("out/SHOP_PO1.edi") is none
  })
}

test "control characters in a message don't reach the terminal" with scenarios {
  with_tool(() => {
    write_file("order", crated_order.replace("PO1", "PO\u{1b}1"))
    write_file("truck", short_truck.replace("DN1+9", "DN\u{1b}1+{each(9, 5)}"))
    write_file("more", replacement_text("PO\u{1b}2", ""))
    result = run_command("-o out -p p.csv order truck more")
    expect result.exit_code == 0 and not result.stdout.contains("\u{1b}")
  })
}

test "each order gets a response, which the next run replaces" with scenarios {
  with_tool(() => {
    write_file("second", order_text("PO/2", ""))
    expect run_command("-o out -p p.csv order second").exit_code == 0
    expect read_file("out/SHOP_PO1.edi") is some(text) and text.contains("QTY+83:60:BO'")
    expect read_file("out/SHOP_PO%2F2.edi") is some(text) and text.contains("RFF+ON:PO/2'")
    expect run_command("-o out -p p.csv order truck").exit_code == 0
    expect read_file("out/SHOP_PO1.edi") is some(text) and text.contains("QTY+83:1:BO'")
  })
}

test "an input is never replaced, and a response that can't be written is reported" with scenarios {
  with_tool(() => {
    expect run_command("-o . -p p.csv order")
      == refused(2, "p.csv is an input, so it can't be in the --out folder")
    write_file("kept/SHOP_PO1.edi", crated_order)
    expect run_command("-o kept -p p.csv truck kept/SHOP_PO1.edi")
      == refused(2, "kept/SHOP_PO1.edi is an input, so it can't be in the --out folder")
    expect read_file("kept/SHOP_PO1.edi") == crated_order
    write_file("out/SHOP_PO1.edi/obstacle", "")
    result = run_command("-o out -p p.csv order")
    expect result.exit_code == 3 and result.stdout == ""
    expect result.stderr.starts_with("segmatch: not all of the responses were written: ")
  })
}

test "whatever fails, a response is the old one or the new one" with scenarios {
  with_tool(() => {
    expect run_command("-o out -p p.csv order").exit_code == 0
    check_all_or_nothing("-o out -p p.csv order truck")
  })
}

test "damaged input is answered or refused, with no panic" (changes: List<(u16, u8)>) {
  packed = notice_text(
    "DN2",
    "RFF+ACW:DN0'RFF+ON:PO1'CPS+1'PAC+2'CPS+2+1'PAC+3'LIN+1++COLA'QTY+52:1.5:CS'RFF+LI:1'",
    "5",
  )
  amendments = replacement_text("PO2", "LIN+1++GIN'QTY+21:5'")
    + change_text("CH1", "LIN+1+3+COLA'QTY+21:9:CS'LIN+2+2'LIN+3+1+GIN'QTY+21:5'")
    + cancellation_text("PO2", "20270106")
  var file = concat(["UNA:+.? '", crated_order, short_truck, packed, each("", amendments)])
  for (position, byte) in changes.first_items(3) { file[Int(position) * 31 % file.size] = byte }

  catalog = Catalog.parse(product_table)
  var inbox = Inbox()
  inbox.add_file(file, catalog) catch _ { return }
  statement = reconcile(catalog, inbox) catch _ { return }
  expect report(statement).ends_with(" owed\n")
  for status in statement.orders {
    interchange.each_message(response(status, statement.as_of(status)), message => {
      expect message.body[2].value(0, 1) == status.heading.number
    })
  }
}

test "sending a notice again changes nothing, whatever is wrong with it" (changes: List<(u8, u8)>) {
  var segments: List<Text> = [
    "RFF+ON:PO1'", "CPS+1'", "PAC+2'", "LIN+1++COLA'", "QTY+52:3:CS'", "RFF+LI:1'",
  ]
  for (from, to) in changes.first_items(2) { segments[to % 6] = segments[from % 6] }

  notice = notice_text("DN1", segments.join(""), each("9", "5", "1"))
  others = each("", short_truck, notice_text("DN1", "", "5", "202701060800"))
  expect outcome([crated_order, notice + others + notice])
    == outcome([crated_order, notice + others])
}

test "1.000 is refused if the UNA's decimal mark is a comma" with scenarios {
  why = `segment 8 (QTY): "1.000" could mean thousands, as its mark isn't the UNA's decimal mark`
  (text, place) = each(
    (notice_text("DN1", "LIN+1++COLA'QTY+12:1.000'"), "notice DN1"),
    (order_text("PO2", "LIN+1++COLA'QTY+21:1.000'"), "more: order PO2"),
  )
  expect_refusal("UNA:+,? '{text}", "{place}: {why}")
}

test "a test interchange is refused, and its file is named" with scenarios {
  expect_refusal(
    short_truck.replace("0900+1'", "0900+1++++++1'"),
    "more: segment 1 (UNB): the interchange is marked as a test",
  )
}

test "a return is refused" with scenarios {
  expect_refusal(
    short_truck.replace("BGM+351", "BGM+35E::9"),
    `more: notice DN1: segment 3 (BGM): its type is "35E", and only 351 is a delivery`,
  )
}

test "an original that names another notice in an RFF+ACW is refused" with scenarios {
  expect_refusal(
    notice_text("DN2", "RFF+ACW:DN1'LIN+1++COLA'QTY+12:60'") + short_truck,
    "more: notice DN2: segment 7 (RFF): an original can't replace notice DN1",
  )
}

test "a deleted line is refused, in an order or in a notice that counts" with scenarios {
  (text, place) = each(
    (notice_text("DN1", "LIN+1+2+COLA'QTY+12:60'"), "notice DN1"),
    (order_text("PO2", "LIN+1+2+COLA'QTY+21:60'"), "more: order PO2"),
    (order_text("PO2", "LIN+1+2'"), "more: order PO2"),
  )
  expect_refusal(text, "{place}: segment 7 (LIN): the line is marked as deleted")
}

test "a cancellation with no time ties with a replacement of that day" with scenarios {
  replacement = notice_text("DN1", "LIN+1++COLA'QTY+12:50'", "5", "202701050900")
  expect_refusal(
    short_truck + replacement + notice_text("DN1", "", "1", "20270105"),
    "notice DN1: it has no time, and another correction has the same day, so neither is the later one",
  )
}

test "a mistyped year on another buyer's notice doesn't change a response" with scenarios {
  with_tool(() => {
    expect run_command("-o alone -p p.csv order truck").exit_code == 0
    write_file("more", notice_text("DN2", "", at: "207201050800").replace("BY+SHOP", "BY+BAR"))
    expect run_command("-o out -p p.csv order truck more").exit_code == 0
    expect read_file("out/SHOP_PO1.edi") is some(text) and text.contains("DTM+137:202701050800:")
    expect read_file("out/SHOP_PO1.edi") == read_file("alone/SHOP_PO1.edi")
  })
}

test "two changes to a line that may have one time are refused, despite a later replacement"
    with scenarios {
  expect_refusal(
    change_text("CH1", "LIN+1+3+COLA:EN'QTY+21:80'")
      + change_text("CH2", "LIN+1+3+COLA:EN'QTY+21:60'", "20270105")
      + replacement_text("PO1", "LIN+1++COLA:EN'QTY+21:40'", "202701060900"),
    "order PO1 from SHOP: CH2 of 2027-01-05 00:00:00 and CH1 of 2027-01-05 09:00:00"
      + " may have the same time, so neither is the later one",
  )
}

test "a replacement with a new number is refused" with scenarios {
  expect_refusal(
    replacement_text("PO2", "RFF+ON:PO1'LIN+1++COLA:EN'QTY+21:60'"),
    "more: segment 7 (RFF): order PO2 can't replace or cancel order PO1",
  )
}

test "a change whose RFF names another line than its LIN is refused" with scenarios {
  expect_refusal(
    change_text("CH1", "LIN+1+3+GIN:EN'QTY+21:12'RFF+ON:PO1:2'"),
    "more: segment 8 (LIN): it's for line 1 of order PO1, but an RFF under it names another",
  )
}

test "a colon in a plus's place is refused, and its segment is named" with scenarios {
  packed = "CPS+1'RFF+ON:PO2'PAC+2'CPS+2:1'PAC+5'LIN+1++COLA:EN'QTY+52:6'"
  (text, place, value) = each(
    (short_truck + short_truck.replace("DN1+9", "DN1:1"), "more: segment 16 (BGM)", "1"),
    (crated_order.replace("PO1+9", "PO1:1"), "more: segment 3 (BGM)", "1"),
    (notice_text("DN1", packed), "notice DN1: segment 10 (CPS)", "1"),
    (notice_text("DN1", "RFF:ON:PO2'LIN+1++COLA'QTY+12:60'"), "notice DN1: segment 7 (RFF)", "ON"),
    (notice_text("DN2", "RFF:ACW:DN1'", "5") + short_truck, "more: segment 7 (RFF)", "ACW"),
    (short_truck.replace("PIA+4", "PIA:4"), "notice DN1: segment 10 (PIA)", "4"),
  )
  expect_refusal(text, "{place}: \"{value}\" is out of place, after a value that has no parts")
}

test "joined files are refused if the last is cut just after its UNA" with scenarios {
  expect_refusal(
    "{short_truck}\nUNA:+.? '\n",
    "more: segment 14: the file ends after a UNA, with no UNB",
  )
}
