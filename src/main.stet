// mend: the command that drives the store. Each run is one boot of the probe's computer.
import cli
import io
import unix { Stderr }
import ./findings { Finding }
import ./journal
import ./layout { first_log_page }
import ./memory
import ./page { Address }
import ./radiation
import ./samples { SampleRange }
import ./schedule
import ./state { LogPages, State }
import ./store { Store }

// The engine writes through the journal alone. Only simulated radiation goes around it.
claim never uses memory.Memory.write except [
  journal.commit,
  journal.recover,
  radiation.flip,
  radiation.shower,
]

claim never uses files except [
  files.read,
  memory.create,
  memory.open,
  memory.Memory.write,
  memory.Memory.sync,
]

// Keeps a space probe's sample log in pages that mend flipped bits.
data Options {
  reset_after: Size?,  // simulate a reset once this many bytes have been written
  command: Command,
}

type Command =
  | init(store: cli.File, Init)  // make an empty store in this folder
  | append(store: cli.File)  // store each line of standard input as a sample, all or none
  | read(store: cli.File, Read)  // print the samples, and with --release give them up
  | release(store: cli.File, n: Count)  // give up samples 1 to N, so that their room can be reused
  | patrol(store: cli.File, Patrol)  // visit regions of the log, and repair their pages
  | status(store: cli.File)  // print the totals, and the regions that have had errors
  | flip(store: cli.File, page: Address, bits: Bits)  // flip these bits of a page, from 0 to 8191
  | irradiate(store: cli.File, Irradiate)  // flip bits at random

data Init {
  pages: LogPages = 1024,  // pages for the log, of 1 KiB each
}

type Count = Int where it >= 0
type SampleNumber = Int where it >= 1

data Read {
  numbered: Bool,          // put each sample's number and a tab before it
  from: SampleNumber = 1,  // the first sample to print
  to: Int?,                // the last sample to print, if not the newest
  release: Bool,           // then give up these samples, which must be the oldest that are kept
} where (to else from) >= from, "--to is before --from"

spec fn Read.has(self, number: Int) -> Bool { @from <= number <= (@to else number) }

data Patrol {
  rounds: Size = schedule.sweep_rounds,  // how many rounds to run. Any 16 in a row visit every page
}

type Bits = List<radiation.Bit> where it.size > 0

data Irradiate {
  flips: Size,         // how many bits to flip
  first: Address = 0,  // the first page that can be hit
  last: Address?,      // the last page that can be hit, if not the last in the memory
  seed: Int?,          // hit the same bits each time
} where (last else first) >= first, "--last is before --first"

Options is cli.Cli { reset_after as "--reset-after BYTES", command as "COMMAND" }
Init is cli.Cli
Irradiate is cli.Cli
Patrol is cli.Cli

Read is cli.Cli {
  numbered as "-n --numbered", from as "--from A", to as "--to B"
}

table Exit      | code: u8 {
  ok            | 0
  beyond_repair | 1
  trouble       | 2
  log_full      | 3
  reset         | 4
}

// There's more on standard input than the whole memory holds.
type InputTooLarge {}

// Releasing the range would give up these earlier samples too.
data EarlierSamplesKept { samples: SampleRange }

// Standard error failed, so releasing the range would give up lost samples without a word.
type LossesNotNamed {}

fn main() -> u8 {
  options = cli.read<Options>("mend") catch e { return cli.report(e) }
  exit = run(options) catch e {
    match e {
      io.Error(error) => stop(:trouble, error.unquoted())
      memory.Reset(_) => stop(:reset, "the computer reset")
      memory.WrongSize(_) => stop(:trouble, "the memory file has the wrong size")
      store.NotAStore(_) => stop(:trouble, "the memory file isn't a store")
      radiation.NoSuchPage(asked) =>
        stop(:trouble, "there's no page {asked.address} in a memory of {asked.page_count} pages")
      store.NoSuchSample(asked) => stop(:trouble, "there's no sample {asked.number}")
      EarlierSamplesKept(earlier) => {
        kept = describe(earlier.samples, "is still kept", "are still kept")
        stop(:trouble, "--release must start at the oldest kept sample: {kept} before --from")
      }
      LossesNotNamed(_) =>
        stop(:trouble, "the lost samples couldn't be named, so nothing was released")
      InputTooLarge(_) => stop(:log_full, "the log is full: the input is larger than the memory")
      store.LogFull(full) => stop(
        :log_full,
        "the log is full: {full.needed_bytes} bytes don't fit in the {full.free_bytes} that are free",
      )
    }
  }

  exit.code
}

fn stop(exit: Exit, message: Str) -> Exit {
  io.print_error("mend: {message}")
  exit
}

fn run(options: Options) -> Exit {
  reset_after = options.reset_after
  match options.command {
    :init(folder, init) => {
      store.create(folder.path(), init.pages)
      :ok
    }
    :append(folder) => append(folder.path(), reset_after)
    :read(folder, read) => run_read(folder.path(), reset_after, read)
    :release(folder, last) => release(folder.path(), reset_after, last)
    :patrol(folder, patrol) => run_patrol(folder.path(), reset_after, patrol.rounds)
    :status(folder) => print_status(folder.path(), reset_after)
    :flip(folder, address, bits) => {
      var opened = memory.open(folder.path())
      radiation.flip(edit opened, address, bits)
      :ok
    }
    :irradiate(folder, dose) => {
      var opened = memory.open(folder.path())
      seed = dose.seed else Random.below(Int.max_value())
      radiation.shower(edit opened, dose.first, dose.last, dose.flips, seed)
      :ok
    }
  }
}

// Opens the store for `work`. What it finds goes to standard error, even if the work then fails.
fn with_store<E>(folder: Path, reset_after: Size?, work: fn(edit Store) -> Exit fails E) -> Exit {
  var opened = store.open(folder, reset_after)
  exit = work(edit opened) catch e {
    warn(opened.take_findings())
    fail e
  }

  warn(opened.take_findings())
  exit
}

// Every visit to a region finds its lost pages again, so this leaves out what has been reported.
fn take_new_findings(edit opened: Store, reported: Set<Finding>) -> List<Finding> {
  opened.take_findings().filter(finding => not reported.has(finding))
}

fn warn(found: [Finding]) {
  for finding in found { io.print_error(finding.line()) }
}

fn append(folder: Path, reset_after: Size?) -> Exit {
  // Samples aren't acknowledged until they're stored.
  claim before Console.print(_) { Store.append returned _ }

  // The input is read before the store is opened, so that a slow writer holds nobody up.
  most = memory.size_in_bytes(folder)
  var lines = io.stdin().read_all(most) catch io.Error { reason: :too_large, .. } {
    fail InputTooLarge {}
  }

  if not lines.is_empty() and not lines.ends_with("\n") { lines.push('\n') }
  with_store(folder, reset_after, (edit opened) => {
    before = opened.state.samples
    opened.append(lines)
    added = opened.state.samples - before
    Console.print(
      "stored {added.with_noun("sample", "samples")}, {opened.state.samples.with_commas()} in all"
    )
    :ok
  })
}

fn release(folder: Path, reset_after: Size?, last: Int) -> Exit {
  // A release isn't acknowledged until it's saved.
  claim before Console.print(_) { Store.release returned _ }

  with_store(folder, reset_after, (edit opened) => {
    before = opened.state.released
    opened.release(last)
    Console.print(describe_release(before, opened.state))
    :ok
  })
}

fn describe_release(released_before: Int, state: State) -> Text {
  (given_up, kept) = (state.released - released_before, state.samples - state.released)
  "released {given_up.with_noun("sample", "samples")}, {kept.with_commas()} kept"
}

fn run_read(folder: Path, reset_after: Size?, read: Read) -> Exit {
  claim if not read.release { Store.release never called }

  // Nothing is given up until the output has been written, and then nothing outside the range.
  claim before Store.release(opened, last) {
    io.with_stdout returned _
      and every number in opened.state.released + 1..=last { read.has(number) }
  }

  // Nor until standard error has taken the name of every lost sample that the read found.
  claim before Store.release(_, _) {
    last Store.read returned gaps and every gap in gaps { is_named(gap) }
  }

  // A refusal comes before any sample is printed.
  claim before io.with_stdout(_) { not read.release or release_end returned _ }

  with_store(folder, reset_after, (edit opened) => {
    report = if read.release {
      send_and_release(edit opened, read)
    } else {
      send(edit opened, read)
    }

    if report.gaps.is_empty() { :ok } else { :beyond_repair }
  })
}

// What a read has told standard error, or tried to.
data Report { findings: List<Finding>, gaps: List<SampleRange>, are_gaps_named: Bool }

// Prints the range, and then reports the damage that it met and the samples that it couldn't print.
fn send(edit opened: Store, read: Read) -> Report {
  gaps = print_samples(edit opened, read)
  findings = opened.take_findings()
  warn(findings)
  name_released(read, opened.state)
  are_gaps_named = name_losses(gaps)
  Report { findings, gaps, are_gaps_named }
}

fn send_and_release(edit opened: Store, read: Read) -> Report {
  last = release_end(read, opened.state)
  report = send(edit opened, read)
  if not report.are_gaps_named { fail LossesNotNamed {} }

  before = opened.state.released
  opened.release(last)
  warn(take_new_findings(edit opened, Set.of(report.findings)))
  io.print_error(describe_release(before, opened.state))
  report
}

// Returns the lost samples in the range.
fn print_samples(edit opened: Store, read: Read) -> List<SampleRange> {
  var gaps = List<SampleRange>()
  io.with_stdout(add => {
    gaps = opened.read((number, sample) => {
      if read.numbered { add("{number}\t") }
      add(sample)
      add("\n")
    }, read.from, read.to)
  })

  gaps
}

fn name_released(read: Read, state: State) {
  last = min(read.to else state.released, state.released)
  released = SampleRange { first: read.from, last }
  if not released.is_empty() {
    io.print_error(describe(released, "was released", "were released"))
  }
}

// Returns whether standard error took every line, which `io.print_error` wouldn't tell.
fn name_losses(gaps: [SampleRange]) -> Bool {
  claim if result {
    every gap in gaps { is_named(gap) }
  }

  var are_named = true
  for gap in gaps {
    if Stderr.write("{describe(gap, "is lost", "are lost")}\n") is not :done { are_named = false }
  }

  are_named
}

spec fn is_named(lost: SampleRange) -> Bool {
  any Stderr.write(line) returned answer {
    answer is :done and line == "{describe(lost, "is lost", "are lost")}\n".bytes
  }
}

// Returns the N of the `release` that gives up the kept samples in the range, and no others. If
// the range has none, that's a number which is already released.
fn release_end(read: Read, state: State) -> Int {
  claim if succeeds {
    result <= state.samples and every number in state.released + 1..=state.samples {
      (number <= result) == read.has(number)
    }
  }

  // It only refuses a range that has a kept sample, but not the oldest.
  claim if fails { state.released + 1 < read.from <= state.samples }

  last = min(read.to else state.samples, state.samples)
  if last < read.from { return state.released }

  earlier = SampleRange { first: state.released + 1, last: read.from - 1 }
  if not earlier.is_empty() { fail EarlierSamplesKept { samples: earlier } }
  last
}

fn describe(range: SampleRange, singular: Str, plural: Str) -> Text {
  if range.first == range.last {
    "sample {range.first} {singular}"
  } else {
    "samples {range.first} to {range.last} {plural}"
  }
}

// The findings are this command's whole point, so they go to standard output.
fn run_patrol(folder: Path, reset_after: Size?, rounds: Size) -> Exit {
  var opened = store.open(folder, reset_after), lost = Set<Finding>()
  print_findings(edit opened, edit lost)
  for _ in 0..rounds {
    regions = opened.patrol() catch e {
      print_findings(edit opened, edit lost)
      fail e
    }

    names = regions.map(region => "{region}").join(" ")
    Console.print("round {opened.state.totals.rounds}: regions {names}")
    print_findings(edit opened, edit lost)
  }

  if lost.is_empty() { :ok } else { :beyond_repair }
}

// Only the lost pages are remembered, since any other finding that comes again is new damage.
fn print_findings(edit opened: Store, edit lost: Set<Finding>) {
  for finding in take_new_findings(edit opened, lost) {
    Console.print(finding.line())
    if finding is :lost(_) { lost.add(finding) }
  }
}

fn print_status(folder: Path, reset_after: Size?) -> Exit {
  with_store(folder, reset_after, (edit opened) => {
    state = opened.state
    Console.print("samples: {state.samples}")
    Console.print("released: {state.released}")
    Console.print("bytes used: {state.bytes_used()} of {state.capacity()}")
    Console.print("patrol rounds: {state.totals.rounds}")
    Console.print("corrected bits: {state.totals.corrected_bits}")
    Console.print("recovered writes: {state.totals.recovered_writes}")
    Console.print("abandoned writes: {state.totals.abandoned_writes}")
    Console.print("rebuilt pages: {state.totals.rebuilt_pages}")
    Console.print("pages beyond repair: {state.lost_pages.sum(count => Int(count))}")
    for region in 0..schedule.region_count { print_if_troubled(state, region) }
    :ok
  })
}

fn print_if_troubled(state: State, region: schedule.Region) {
  (heat, lost) = (state.schedule.heat[region], state.lost_pages[region])
  if heat == 0 and lost == 0 { return }

  (from, to) = state.pages_of(region)
  pages = "pages {first_log_page + from} to {first_log_page + to - 1}"
  Console.print("region {region} ({pages}): heat {heat}, {lost} beyond repair")
}
