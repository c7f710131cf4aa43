// The command: it reads a scenario, runs the kernel and prints the report.
import cli
import io
import system
import ./kernel { Kernel }
import ./lines { Page, Printer }
import ./parser
import ./report
import ./scenario { Scenario }

// Simulates a multicore scheduler, and reports when cores idled while work waited.
data Options {
  scenario: cli.File?,  // the machine and its tasks, or standard input if it's left out
  summary: Bool,        // leave out the list of stretches
  migrations: Bool,     // list each migration as it happens
  cores: Bool,          // add a table of each core's time
}

Options is cli.Cli {
  scenario as "SCENARIO",
  summary as "-s --summary",
  migrations as "-m --migrations",
  cores as "-c --cores"
}

// Each stretch is printed as it ends, so a long simulation needs no more memory than a short one.
fn simulate_and_report(scenario: Scenario, options: Options, print: fn([u8]) fails io.Error) {
  printer = Printer.new(scenario)
  var kernel = Kernel.new(scenario), page = Page.new(), has_lines = false
  while not kernel.is_finished() {
    kernel.step()
    if options.migrations {
      for move in kernel.migrations { printer.add_migration(edit page, move) }
    }

    if not options.summary { printer.add_stretches(edit page, kernel.ended) }

    if page.text().size >= 65_536 or kernel.is_finished() {
      has_lines = has_lines or not page.text().is_empty()
      print(page.text())
      page.clear()
    }
  }

  if has_lines { print("\n") }
  print(report.summary(kernel))
  if options.cores { print("\n" + report.core_table(kernel)) }
}

fn report_error(exit_code: u8, message: Str) -> u8 {
  io.report(exit_code, "balance: {system.unquoted_line(message)}")
}

fn main() -> u8 {
  options = cli.read<Options>("balance") catch error { return cli.report(error) }
  input = io.reader_or_stdin(options.scenario?.path()).read_all() catch error {
    return report_error(2, "{error}")
  }

  text = input.utf8() else return report_error(1, "the scenario isn't UTF-8 text")
  scenario = parser.parse(text) catch error {
    return report_error(1, "line {error.line}: {error.message}")
  }

  io.with_stdout(print => simulate_and_report(scenario, options, print)) catch error {
    return report_error(3, "the report is incomplete: {error}")
  }

  0
}
