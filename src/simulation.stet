// Runs a scenario from start to end. The kernel writes a journal, the observer finds the stretches
// in it, and the printer puts them into words.
import io
import ./kernel { Accounts, Kernel }
import ./lines { Listing, Page, Printer }
import ./observer { Findings, Observations, Observer }
import ./scenario { Scenario }

pub data Totals { accounts: Accounts, observed: Observations, has_lines: Bool }

// Lines are printed as they're found, so a long simulation needs no more memory than a short one.
pub fn run(
  scenario: Scenario,
  listing: Listing,
  batch_words: Size = 8192,
  print: fn([u8]) fails io.Error,
) -> Totals {
  printer = Printer.new(scenario, listing)
  var kernel = Kernel.new(scenario), observer = Observer.new(scenario)
  var found = Findings {}, page = Page.new()
  while not kernel.is_finished() {
    kernel.run(scenario.settings.duration, batch_words)
    observer.follow(
      kernel.journal,
      edit found,
      (edit full) => printer.add(edit page, edit full, print),
    )
    if kernel.is_finished() { observer.finish(edit found) }
    printer.add(edit page, edit found, print)
    kernel.journal.clear()
  }

  page.flush(print)
  Totals { accounts: kernel.accounts(), observed: observer.totals, has_lines: page.has_printed }
}
