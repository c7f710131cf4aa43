// Runs a scenario from start to end. The kernel writes a journal, the observer finds the stretches
// in it, and the printer puts them into words. In a long run each has its own thread, and lines are
// printed as they're found, so it needs no more memory than a short one.
import cores
import io
import queue { Queue, Request, Response }
import tasks
import ./journal { Journal }
import ./kernel { Accounts, Kernel }
import ./lines { Page, Printer }
import ./observer { Findings, Listing, Observations, Observer }
import ./scenario { Scenario }

pub data Totals { accounts: Accounts, observed: Observations }

// How many batches one thread may be ahead of the next.
const max_batches = 3

// Prints the lines. A run is long if its journal doesn't fit in one batch.
pub fn run(
  scenario: Scenario,
  listing: Listing,
  print: concurrent fn([u8]) fails io.Error,
  batch_words: Size = 15_360,
) -> Totals {
  require batch_words > 0

  run_if_short(scenario, listing, print, batch_words)
    else run_on_threads(scenario, listing, print, batch_words)
}

// Gives up after one batch, having printed nothing.
fn run_if_short(
  scenario: Scenario,
  listing: Listing,
  print: fn([u8]) fails io.Error,
  batch_words: Size,
) -> Totals? {
  if scenario.task_count() > batch_words / 4 { return none }
  var kernel = Kernel.new(scenario)
  kernel.run(scenario.settings.duration, batch_words)
  if not kernel.is_finished() { return none }

  printer = Printer.new(scenario)
  var observer = Observer.new(scenario, listing), found = Findings {}, page = Page.new()
  observer.follow(kernel.journal, edit found, (edit full) => {
    printer.add(edit page, edit full, print)
  })

  observer.finish(edit found)
  printer.add(edit page, edit found, print)
  page.finish(print)
  Totals { accounts: kernel.accounts(), observed: observer.totals }
}

// What the threads leave for each other without waiting: emptied batches, and their totals.
type Leftovers {
  journals: List<Journal> = [],
  findings: List<Findings> = [],
  accounts: Accounts? = none,
  observed: Observations? = none,
}

fn Leftovers.take_journal(edit self) -> Journal { @journals.pop() else Journal.new() }
fn Leftovers.take_findings(edit self) -> Findings { @findings.pop() else Findings {} }
fn Leftovers.leave_journal(edit self, take journal: Journal) { @journals.push(journal) }
fn Leftovers.leave_findings(edit self, take found: Findings) { @findings.push(found) }
fn Leftovers.leave_accounts(edit self, take accounts: Accounts) { @accounts = accounts }
fn Leftovers.leave_observed(edit self, take observed: Observations) { @observed = observed }

fn Leftovers.take_totals(edit self) -> Totals? {
  Totals { accounts: try @accounts.take(), observed: try @observed.take() }
}

locked port Shelf = Leftovers {
  take_journal,
  take_findings,
  take_totals,
  leave_journal,
  leave_findings,
  leave_accounts,
  leave_observed,
}

locked port ToObserver = Queue<Journal> { handle }
locked port ToPrinter = Queue<Findings> { handle }

fn to_observer(take request: Request<Journal>) -> Response<Journal> { ToObserver.handle(request) }
fn to_printer(take request: Request<Findings>) -> Response<Findings> { ToPrinter.handle(request) }

fn run_on_threads(
  scenario: Scenario,
  listing: Listing,
  print: concurrent fn([u8]) fails io.Error,
  batch_words: Size,
) -> Totals {
  with Shelf = Leftovers {},
      ToObserver = Queue<Journal>.new(max_batches),
      ToPrinter = Queue<Findings>.new(max_batches) {
    // If the printer fails, the others are canceled, and stop at their next batch.
    cores.each(3, thread => match thread {
      0 => run_kernel(scenario, batch_words)
      1 => run_observer(scenario, listing)
      else => run_printer(scenario, print)
    })

    return Shelf.take_totals() else panic("the threads leave their totals unless one fails")
  }
}

fn run_kernel(scenario: Scenario, batch_words: Size) {
  var kernel = Kernel.new(scenario)
  while not kernel.is_finished() {
    kernel.journal.reserve(batch_words)
    kernel.run(scenario.settings.duration, batch_words)
    if not queue.put(to_observer, replace(edit kernel.journal, Shelf.take_journal())) { return }
  }

  Shelf.leave_accounts(kernel.accounts())
  queue.close(to_observer)
}

fn hand_on(edit found: Findings) -> ignorable Bool {
  found.is_empty() or queue.put(to_printer, replace(edit found, Shelf.take_findings()))
}

fn run_observer(scenario: Scenario, listing: Listing) {
  var observer = Observer.new(scenario, listing), found = Findings {}
  while take queue.pop(to_observer) is :ok(batch) {
    var journal = batch
    observer.follow(journal, edit found, (edit full) => { _ = hand_on(edit full) })
    journal.clear()
    Shelf.leave_journal(journal)
    if not hand_on(edit found) { return }
  }

  if tasks.is_canceled() { return }
  observer.finish(edit found)
  hand_on(edit found)
  Shelf.leave_observed(observer.totals)
  queue.close(to_printer)
}

fn run_printer(scenario: Scenario, print: fn([u8]) fails io.Error) {
  printer = Printer.new(scenario)
  var page = Page.new()
  while take queue.pop(to_printer) is :ok(batch) {
    var found = batch
    printer.add(edit page, edit found, print)
    Shelf.leave_findings(found)
  }

  page.finish(print)
}
