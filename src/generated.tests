// Whole runs on input that's made up or damaged at random.
import server/scenarios { read_file, run_command, write_file }
import ./batches { Batch }
import ./inbox { Inbox }
import ./interchange
import ./main { with_tool }
import ./model { Model }
import ./products { Catalog }
import ./report { report }
import ./response { response }
import ./samples {
  cancellation_text, change_text, crated_order, notice_text, product_table, replacement_text,
  short_truck, statement_for, table_with_cases,
}
import ./segments { Rff }
import ./statement { reconcile }

test "the report and the responses agree with a model, on made-up batches" (seed: u32)
    with scenarios {
  batch = Batch(seed, has_case_codes: each(false, true))
  expected = Model(batch)
  with_tool(() => {
    if batch.has_case_codes { write_file("p.csv", table_with_cases) }

    half = batch.interchanges.size / 2 + 1
    write_file("first", batch.interchanges[..half].join(""))
    write_file("second", batch.interchanges[half - 1..].join("\n"))
    result = run_command("-o out -p p.csv first second")
    expect result.stderr == "" and result.exit_code == 0
    expect result.stdout.lines()
        .filter(line => line != "")
        .map(line => line.words().list().join(" "))
      == expected.report()

    for purchase in batch.purchases {
      sent = read_file("out/{purchase.buyer}_{purchase.number.percent_encode()}.edi") else ""
      after_bgm = sent.cut_text("\nBGM+").1?.cut('\n').1
      expect after_bgm?.cut_text("\nCNT+").0 == expected.response(purchase)
    }
  })
}

// Returns the report, and then each response.
fn outputs(batch: Batch, table_text: Str) -> List<Text> {
  statement = statement_for(batch.interchanges, table_text)
  [report(statement)]
    + statement.orders.map(status => Text.from_latin1(response(status, statement.as_of(status))))
}

test "the same goods give the same report under either code" (seed: u32) {
  expect outputs(Batch(seed, has_case_codes: true), table_with_cases)[0]
    == outputs(Batch(seed, has_case_codes: false), product_table)[0]
}

test "a column of case codes that's empty or unused changes nothing" (seed: u32) {
  batch = Batch(seed, has_case_codes: false)
  emptied = table_with_cases.replace("COLA6", "").replace("GIN12", "").replace("CRATE1", "")
  expect outputs(batch, each(emptied, table_with_cases)) == outputs(batch, product_table)
}

test "damaged input is answered or refused, with no panic" (changes: List<(u16, u8)>) {
  packed = notice_text(
    "DN2",
    "RFF+ACW:DN0'RFF+ON:PO1'CPS+1'PAC+2'CPS+2+1'PAC+3'LIN+1++COLA'QTY+52:1.5:CS'RFF+LI:1'",
    "5",
  )
  amendments = replacement_text("PO2", "LIN+1++GIN'QTY+21:5'")
    + change_text("CH1", "LIN+1+3+COLA'QTY+21:9:CS'LIN+2+2'LIN+3+1+GIN'QTY+21:5'")
    + cancellation_text("PO2", "20270106")
  var file = concat(["UNA:+.? '", crated_order, short_truck, packed, each("", amendments)])
  for (position, byte) in changes.first_items(3) { file[Int(position) * 31 % file.size] = byte }

  catalog = Catalog.parse(product_table)
  var inbox = Inbox()
  inbox.add_file(file, catalog) catch _ { return }
  statement = reconcile(catalog, inbox) catch _ { return }
  expect report(statement).ends_with(" owed\n")
  for status in statement.orders {
    interchange.each_message(response(status, statement.as_of(status)), message => {
      expect Rff(message.body[2]).number == status.heading.number
    })
  }
}
