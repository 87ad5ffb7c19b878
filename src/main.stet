// A small command that drives the library. It's the only module that reads or prints.
import cli
import io
import system
import ./letters
import ./open_sales
import ./proration { Report }
import ./records
import ./statements

// Reopens the tax splits of home sales. FILE holds the records as JSON, and - is standard input.
type Command =
  | letters(file: cli.FileOrDash, Selection)  // write the letter for each sale
  | shares(file: cli.FileOrDash)              // show how each bill is divided
  | open(file: cli.FileOrDash)                // list the sales that have a balance or wait, as CSV

data Selection {
  sale: Text?,  // write only this sale's letter
}

Command is cli.Cli
Selection is cli.Cli { sale as "--sale ID" }

type Failure = refused(Text) | bad_argument(Text) | write_failed(Text)

fn settle_file(file: cli.FileOrDash) -> Report {
  source = io.reader_or_stdin(file.path()).read_all() catch e { fail Failure.bad_argument("{e}") }
  proration.settle(records.read(source)) catch e { fail Failure.refused("{e}") }
}

fn pages(command: Command) -> List<Text> {
  match command {
    :shares(file) => settle_file(file).divisions.map(statements.write)
    :open(file) => [open_sales.write(settle_file(file).settlements)]
    :letters(file, selection) => {
      settlements = settle_file(file).settlements
      id = selection.sale else return settlements.map(letters.write)
      chosen = settlements.first_where(settlement => settlement.sale.id == id)
        else fail Failure.bad_argument("there's no sale {id}")
      [letters.write(chosen)]
    }
  }
}

fn run(command: Command) {
  output = pages(command).join("\n{"-".repeat(78)}\n\n")
  io.with_stdout(print => print(output)) catch e {
    fail Failure.write_failed("the output is incomplete: {e.text()}")
  }
}

// Prints the message on standard error, with any control characters escaped, and returns the code.
fn report_error(exit_code: u8, message: Str) -> u8 {
  io.report(exit_code, "reprorate: {system.unquoted_line(message)}")
}

fn main() -> u8 {
  command = cli.read<Command>("reprorate") catch e { return cli.report(e) }
  run(command) catch failure {
    return match failure {
      :refused(message) => report_error(1, message)
      :bad_argument(message) => report_error(2, message)
      :write_failed(message) => report_error(3, message)
    }
  }

  0
}
