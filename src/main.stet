// The command: it reads a scenario, runs the kernel and prints the report.
import cli
import io
import system
import ./observer { Listing }
import ./parser
import ./report
import ./scenario { Scenario }
import ./simulation
import ./units { max_tasks }

type RowCount = Int where 1 <= it <= max_tasks

const default_top = 10

// Simulates a multicore scheduler, and reports when cores idled while work waited.
data Options {
  scenario: cli.File?,  // the machine and its tasks, or standard input if it's left out
  summary: Bool,        // leave out the list of stretches
  migrations: Bool,     // list each migration as it happens
  cores: Bool,          // add a table of each core's time
  blame: Bool,          // add tables of who waited, where and why
  top: RowCount?,       // show N rows in each of those, in place of 10
}

Options is cli.Cli {
  scenario as "SCENARIO",
  summary as "-s --summary",
  migrations as "-m --migrations",
  cores as "-c --cores",
  top as "--top N"
}

fn print(text: [u8]) { io.with_stdout(add => add(text)) }

fn simulate_and_report(scenario: Scenario, options: Options) {
  listing = Listing {
    stretches: not options.summary,
    migrations: options.migrations,
    blame: options.blame,
  }

  totals = simulation.run(scenario, listing, print)
  print(report.summary(scenario, totals))
  if options.cores { print("\n" + report.core_table(totals)) }
  if totals.observed.blame is some(blame) {
    print("\n" + report.blame_tables(scenario, blame, options.top else default_top))
  }
}

fn report_error(exit_code: u8, message: Str) -> u8 {
  io.report(exit_code, "balance: {system.unquoted_line(message)}")
}

fn main() -> u8 {
  options = cli.read<Options>("balance") catch error { return cli.report(error) }
  if options.top is not none and not options.blame {
    return cli.report(cli.invalid("balance", "--top needs --blame"))
  }

  input = io.reader_or_stdin(options.scenario?.path()).read_all() catch error {
    return report_error(2, "{error}")
  }

  text = input.utf8() else return report_error(1, "the scenario isn't UTF-8 text")
  scenario = parser.parse(text) catch error {
    return report_error(1, "line {error.line}: {error.message}")
  }

  simulate_and_report(scenario, options) catch error {
    return report_error(3, "the report is incomplete: {error}")
  }

  0
}
