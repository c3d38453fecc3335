// segmatch --products FILE MESSAGES...
//
// This is the only module that touches files.
import cli
import io
import system
import ./inbox { Inbox }
import ./problem { Problem }
import ./products { Catalog }
import ./report { report }
import ./statement { Statement, reconcile }

// Compares EDIFACT orders with their dispatch notices, and prints what is still owed.
data Options {
  products: cli.File,  // the product table, as CSV
  files: Files,        // interchanges of ORDERS and DESADV messages, in any order
}

type Files = List<cli.File> where it.size > 0, "name at least one EDIFACT file"

Options is cli.Cli { products as "-p --products CSV", files as "FILE" }

fn read_catalog(file: cli.File) -> Catalog {
  bytes = io.read(file.path())
  text = bytes.utf8() else fail Problem { message: "it must be saved as UTF-8" }.inside(file.text())
  Catalog.parse(text) catch problem { fail problem.inside(file.text()) }
}

fn read_statement(options: Options) -> Statement {
  catalog = read_catalog(options.products)
  var inbox = Inbox()
  for file in options.files {
    bytes = io.read(file.path())
    inbox.add_file(bytes) catch problem { fail problem.inside(file.text()) }
  }

  reconcile(catalog, inbox)
}

// Prints the message on standard error, with any control characters escaped, and returns the code.
fn report_error(exit_code: u8, message: Str) -> u8 {
  io.report(exit_code, "segmatch: {system.unquoted_line(message)}")
}

fn main() -> u8 {
  options = cli.read<Options>("segmatch") catch e { return cli.report(e) }
  statement = read_statement(options) catch e {
    return match e {
      Problem(problem) => report_error(1, problem.message)
      io.Error(reason) => report_error(2, "{reason}")
    }
  }

  io.write_stdout(report(statement)) catch e {
    return report_error(3, "the report is incomplete: {e}")
  }

  0
}
