// segmatch --products CSV --out FOLDER FILE...
//
// This is the only module that touches files.
import cli
import io
import system
import ./inbox { Inbox }
import ./problem { Problem }
import ./products { Catalog }
import ./report { report }
import ./response { file_name, response }
import ./statement { Statement, reconcile }
import ./statuses { OrderStatus }

// All that's saved is an order's own response, under its own name, once all input was accepted.
claim before io.save(path, bytes) {
  any cli.read<Options>(_, _, _, _, _) returned options {
    any reconcile(_, _) returned statement {
      any order in statement.orders {
        path == response_path(options.out.path(), order)
          and bytes == response(order, statement.as_of(order))
      }
    }
  }
}

claim before io.write_stdout(bytes) {
  any reconcile(_, _) returned statement { bytes == report(statement).bytes }
}

claim never uses files except [files.read, io.is_within, io.make_folders, io.save]

// Compares EDIFACT orders with their dispatch notices, prints what is still owed, and writes a
// response to each order.
data Options {
  products: cli.File,  // the product table, as CSV
  out: cli.File,       // where to write the responses
  files: Files,        // interchanges of ORDERS, ORDCHG and DESADV messages, in any order
}

type Files = List<cli.File> where it.size > 0, "name at least one EDIFACT file"

Options is cli.Cli {
  products as "-p --products CSV", out as "-o --out FOLDER", files as "FILE"
}

fn read_catalog(file: cli.File) -> Catalog {
  bytes = io.read(file.path())
  text = bytes.utf8() else fail Problem { message: "it must be saved as UTF-8" }.inside(file.text())
  Catalog.parse(text) catch problem { fail problem.inside(file.text()) }
}

fn read_statement(options: Options) -> Statement {
  catalog = read_catalog(options.products)
  var inbox = Inbox()
  for file in options.files {
    bytes = io.read(file.path())
    inbox.add_file(bytes, catalog) catch problem { fail problem.inside(file.text()) }
  }

  reconcile(catalog, inbox)
}

// A response could replace an input that's in its folder.
fn input_in_out_folder(options: Options) -> cli.File? {
  inputs = [options.products] + options.files
  inputs.first_where(file => io.is_within(file.path(), options.out.path()))
}

fn response_path(folder: Path, order: OrderStatus) -> Path { "{folder}/{file_name(order.heading)}" }

fn save_responses(statement: Statement, folder: Path) {
  claim if succeeds {
    io.save.calls.size == statement.orders.size and io.save never failed
  }

  io.make_folders(folder)
  for order in statement.orders {
    io.save(response_path(folder, order), response(order, statement.as_of(order)))
  }
}

// Prints the message on standard error, with any control characters escaped, and returns the code.
fn report_error(exit_code: u8, message: Str) -> u8 {
  io.report(exit_code, "segmatch: {system.unquoted_line(message)}")
}

fn main() -> u8 {
  options = cli.read<Options>("segmatch") catch e { return cli.report(e) }
  at_risk = input_in_out_folder(options) catch e { return report_error(2, "{e}") }
  if at_risk is some(file) {
    return report_error(2, "{file.text()} is an input, so it can't be in the --out folder")
  }

  statement = read_statement(options) catch e {
    return match e {
      Problem(problem) => report_error(1, problem.message)
      io.Error(reason) => report_error(2, "{reason}")
    }
  }

  save_responses(statement, options.out.path()) catch e {
    return report_error(3, "not all of the responses were written: {e}")
  }

  io.write_stdout(report(statement)) catch e {
    return report_error(3, "the report is incomplete: {e}")
  }

  0
}
