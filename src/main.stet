// The command line, its files and its exit codes. README.md describes the formats.
import cli
import io
import random
import settings
import sockets
import system
import tasks
import ./desk { Desk, DeskState, Outcome }
import ./events
import ./lookups { Pace, PerMinute }
import ./made_up { MadeUpRegistry }
import ./marks { Mark }
import ./pipeline { BatchSize, Workers }
import ./proxies
import ./registry { Registry, RemoteRegistry }
import ./report
import ./stopping
import ./vocabulary
import ./watchlist { Watchlist }

// Only the workers ask the service, and they wait for their turns.
claim never uses Registry except [pipeline.work_through_backlog]

const names_per_write = 4096

// Screens new domain names for resemblance to registered marks.
type Command =
  | screen(Screen)  // compare a feed with the marks, and print cases
  | invent(Invent)  // print a made-up feed

data Screen {
  marks: cli.File,        // CSV with the columns mark and owner
  feed: cli.FileOrDash?,  // a name on each line, or else standard input
  words: cli.File?,       // set aside coincidences, going by this list of ordinary words
  proxies: cli.File?,     // take a holder for undisclosed if it has a phrase in this list
  backlog: Size = 2000,   // drop the weakest matches when more than this many wait
  rate: PerMinute = 120,  // the most lookups in a minute
  batch: BatchSize = 20,  // the most names in one lookup
  workers: Workers = 4,   // the most lookups under way at once
  json: Bool,             // print each outcome as a line of JSON, as soon as it's known
  made_up: Bool,          // ask a made-up service, and not the one at LOOKUP_URL
}

data Invent {
  marks: cli.File,     // the marks for some of the names to imitate
  count: Size = 1000,  // how many names to print
  seed: Int = 1,       // the same seed gives the same names
}

Command is cli.Cli

Screen is cli.Cli {
  marks as "MARKS", feed as "FEED", words as "--words FILE", proxies as "--proxies FILE"
}

Invent is cli.Cli { marks as "MARKS" }

table Exit    | code: u8 | has_whole_output: Bool {
  complete    | 0        | true
  incomplete  | 1        | true
  broken_feed | 2        | true
  bad_input   | 2        | false
  lost_output | 3        | false
}

data Failure { exit: Exit, message: Text }

fn bad_input(take message: Text) -> Failure { Failure { exit: :bad_input, message } }

fn read_input(path: Path) -> Text {
  io.read_text(path) catch e { fail bad_input("{e}") }
}

// A list that isn't given is an empty one.
fn read_list(file: cli.File?) -> Text { read_input(file?.path() else return "") }

fn read_marks(path: Path) -> List<Frozen<Mark>> {
  text = read_input(path)
  marks.parse(text) catch e { fail bad_input("can't use the list of marks: {e.reason}") }
}

fn configured_registry() -> RemoteRegistry {
  url = settings.url("LOOKUP_URL") catch e { fail bad_input("{e}") }
  address = url else fail bad_input("set LOOKUP_URL to the lookup service's address")
  RemoteRegistry(address) catch e { fail bad_input("LOOKUP_URL: {e.operator_message()}") }
}

// What has been found is still written after a signal.
fn write(text: Str) {
  tasks.uncanceled(forever, () => io.write_stdout(text)) catch e {
    fail Failure { exit: :lost_output, message: "the output is incomplete: {e}" }
  }
}

fn write_events(outcomes: [Outcome]) {
  if not outcomes.is_empty() { write(outcomes.map(events.outcome_line).join("")) }
}

fn write_report(has_words: Bool) {
  for case in Desk.cases() { write(report.describe_case(case)) }
  write("{report.summary(Desk.tally(), has_words)}\n")
}

// Each input is read where it's first needed, and a run names the first that it can't use. The
// marks and the words come before the service, since the made-up one answers from the watchlist.
// Only the desk needs the proxies, so they come after it, with the feed.
fn screen(options: Screen) -> Exit {
  listed_marks = read_marks(options.marks.path())
  listed_words = vocabulary.parse(read_list(options.words))
  watchlist = Frozen.of(Watchlist(listed_marks, listed_words))
  if options.made_up {
    with Registry = MadeUpRegistry(watchlist) { screen_feed(options, watchlist.value) }
  } else {
    with Registry = configured_registry() { screen_feed(options, watchlist.value) }
  }
}

fn screen_feed(options: Screen, watchlist: Watchlist) -> Exit {
  listed_proxies = proxies.parse(read_list(options.proxies))
  feed = io.reader_or_stdin(options.feed?.path()) catch e { fail bad_input("{e}") }
  with Pace = lookups.limiter(options.rate), Desk = DeskState(options.backlog, listed_proxies) {
    feed_error = pipeline.run(feed, watchlist, options.workers, options.batch, outcomes => {
      if options.json { write_events(outcomes) }
    })

    tally = Desk.tally()
    has_words = options.words is not none
    if options.json {
      write(events.summary_line(tally, has_words))
    } else {
      write_report(has_words)
    }

    if feed_error is some(e) {
      fail Failure { exit: :broken_feed, message: "the feed broke off: {e}" }
    }

    if tally.malformed > 0 or tally.with_failed_lookup > 0 { :incomplete } else { :complete }
  }
}

fn invent(options: Invent) -> Exit {
  imitated = read_marks(options.marks.path())
  var rng = random.new(options.seed), remaining = options.count
  while remaining > 0 and not tasks.is_canceled() {
    names = List.filled_by(min(remaining, names_per_write), _ => made_up.name(edit rng, imitated))
    write("{names.join("\n")}\n")
    remaining -= names.size
  }

  :complete
}

fn run(command: Command) -> Exit {
  {
    match command {
      :screen(options) => screen(options)
      :invent(options) => invent(options)
    }
  } catch failure {
    _ = io.report(failure.exit.code, "lookalike: {system.unquoted_line(failure.message)}")
    failure.exit
  }
}

fn main() -> u8 {
  command = cli.read<Command>("lookalike") catch e { return cli.report(e) }
  (exit, received) = stopping.until_stopped(() => run(command))
  signal = received else return exit.code

  // Exiting with the signal would pass for a stop that wrote its report.
  if not exit.has_whole_output { return Exit.lost_output.code }
  Signals.exit_with_signal(signal)
  exit.code
}
