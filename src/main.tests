// The command's own behavior: its files, its exit codes and what reaches the terminal. The helpers
// run the real main on a simulated machine, for other modules' tests too.
import server/scenarios { CommandResult, check_all_or_nothing, read_file, run_command, write_file }
import ./samples { crated_order, order_text, product_table, replacement_text, short_truck }

// Starts with the files "p.csv", "order" and "truck".
pub fn with_tool(scene: fn()) {
  files: [(Str, [u8])] = [("p.csv", product_table), ("order", crated_order), ("truck", short_truck)]
  scenarios.run(main, autostart: false, files: files, scene)
}

fn refused(exit_code: u8, message: Str) -> CommandResult {
  CommandResult { exit_code, stderr: "segmatch: {message}\n" }
}

// Runs the command on these files alone: apart, joined, and joined in reverse.
pub fn expect_report(files: [Text], expected: Str) {
  given: List<Text> = each(copy files, [files.join("")], [files.reversed().join("")])
  with_tool(() => {
    var command = "-o out -p p.csv"
    for at, file in given {
      write_file("file{at}", file)
      command.add(" file{at}")
    }

    expect run_command(command) == CommandResult { stdout: expected }
  })
}

// Runs the command on `crated_order` and a file named "more".
pub fn expect_refusal(more: Str, message: Str) {
  with_tool(() => {
    write_file("more", more)
    expect run_command("-o out -p p.csv order more") == refused(1, message)
    expect read_file("out/SHOP_PO1.edi") is none
  })
}

test "the help names each kind of message" with scenarios {
  with_tool(() => {
    help = run_command("--help").stdout
    expect ["ORDERS", "ORDCHG", "DESADV"].all(kind => help.contains(kind))
  })
}

test "wrong input is named, and nothing is printed or written" with scenarios {
  with_tool(() => {
    write_file("cut", short_truck[..short_truck.size - 8])
    expect run_command("-o out -p p.csv order cut")
      == refused(1, "cut: segment 1 (UNB): the file ends before its UNZ")
    write_file("latin.csv", concat([product_table, [0xe1]]))
    expect run_command("-o out -p latin.csv order")
      == refused(1, "latin.csv: it must be saved as UTF-8")
    write_file("twice.csv", "{product_table}\nGIN,Gin,drink,6,50")
    expect run_command("-o out -p twice.csv order")
      == refused(1, "twice.csv: product GIN is listed twice")
    expect run_command("-o out -p p.csv {each("lost", "order lost")}")
      == refused(2, `"lost": no such file or folder`)
    expect run_command(each("-o out order", "-o out -p p.csv", "-p p.csv order")).exit_code == 2
    expect read_file("out/SHOP_PO1.edi") is none
  })
}

test "control characters in a message don't reach the terminal" with scenarios {
  with_tool(() => {
    write_file("order", crated_order.replace("PO1", "PO\u{1b}1"))
    write_file("truck", short_truck.replace("DN1+9", "DN\u{1b}1+{each(9, 5)}"))
    write_file("more", replacement_text("PO\u{1b}2", ""))
    result = run_command("-o out -p p.csv order truck more")
    expect result.exit_code == 0 and not result.stdout.contains("\u{1b}")
  })
}

test "each order gets a response, which the next run replaces" with scenarios {
  with_tool(() => {
    write_file("second", order_text("PO/2", ""))
    expect run_command("-o out -p p.csv order second").exit_code == 0
    expect read_file("out/SHOP_PO1.edi") is some(text) and text.contains("QTY+83:60:BO'")
    expect read_file("out/SHOP_PO%2F2.edi") is some(text) and text.contains("RFF+ON:PO/2'")
    expect run_command("-o out -p p.csv order truck").exit_code == 0
    expect read_file("out/SHOP_PO1.edi") is some(text) and text.contains("QTY+83:1:BO'")
  })
}

test "an input is never replaced, and a response that can't be written is reported" with scenarios {
  with_tool(() => {
    expect run_command("-o . -p p.csv order")
      == refused(2, "p.csv is an input, so it can't be in the --out folder")
    write_file("kept/SHOP_PO1.edi", crated_order)
    expect run_command("-o kept -p p.csv truck kept/SHOP_PO1.edi")
      == refused(2, "kept/SHOP_PO1.edi is an input, so it can't be in the --out folder")
    expect read_file("kept/SHOP_PO1.edi") == crated_order
    write_file("out/SHOP_PO1.edi/obstacle", "")
    result = run_command("-o out -p p.csv order")
    expect result.exit_code == 3 and result.stdout == ""
    expect result.stderr.starts_with("segmatch: not all of the responses were written: ")
  })
}

test "whatever fails, a response is the old one or the new one" with scenarios {
  with_tool(() => {
    expect run_command("-o out -p p.csv order").exit_code == 0
    check_all_or_nothing("-o out -p p.csv order truck")
  })
}
