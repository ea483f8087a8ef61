// unlearn demo | invent | compare [FILE]
//
// Runs card purchases through the older C profile and through its replacement, which can unlearn
// fraud, and lists the decisions that change.
import cli
import io
import system
import ./events
import ./invent
import ./shadow { BadEvent, Disagreement, Event, Shadow }
import ./tally
import ./wording

// Compares an older card-spending profile with one that can unlearn fraud.
type Command =
  | demo(Invention)    // run invented purchases and reports through both
  | invent(Invention)  // print the same invented events as CSV
  | compare(Compare)   // run a CSV file of purchases, rulings and reissues through both

data Invention {
  seed: Int = 1,                // the same seed gives the same events
  cards: invent.CardCount = 4,  // how many cards to spread the purchases over
  purchases: Size = 600,        // how many purchases to invent
}

data Compare {
  file: cli.File?,  // standard input if it's left out
  profiles: Bool,   // also print each card's final profiles
  tally: Bool,      // also split the changed decisions by ruling, and list whom to ring
}

Command is cli.Cli
Invention is cli.Cli
Compare is cli.Cli { file as "FILE" }

const disagreed: u8 = 1
const bad_input: u8 = 2

type FailingCode = u8 where it > 0
type Failure { exit_code: FailingCode, message: Text }

fn Invention.events(self) -> List<Event> { invent.events(@seed, @cards, @purchases) }

fn demo(options: Invention) {
  // Each event is applied once and in order, to the same cards.
  claim Shadow.new.calls.size <= 1
  claim before apply(_, event) {
    last Invention.events returned invented and invented.get(apply.calls.size) == event
  }

  claim if succeeds {
    last Invention.events returned invented and apply.calls.size == invented.size
  }

  claim if succeeds { apply never failed }

  var shadow = Shadow()
  for event in options.events() {
    apply(edit shadow, event) catch BadEvent(_) { panic("invented events are valid") }
  }

  print_summary(shadow)
}

fn read_events(file: cli.File?) -> List<events.NumberedEvent> {
  // The cells that matter are ASCII, so a stray byte in one of them is still refused.
  feed = events.decode(io.reader_or_stdin(file?.path()).read_all().utf8_lossy()) catch e {
    message = match e {
      events.BadRow(bad) => wording.bad_row_text(bad)
      else => "{e}"
    }

    fail Failure { exit_code: bad_input, message }
  }

  for warning in feed.warnings { io.print_error("unlearn: {wording.warning_text(warning)}") }
  feed.events
}

fn compare(options: Compare) {
  // Each event is applied once and in order, to the same cards. The first that fails ends the run.
  claim Shadow.new.calls.size <= 1
  claim before apply(_, event) {
    apply never failed
      and last read_events returned rows
      and rows.get(apply.calls.size)?.event == event
  }

  claim if succeeds {
    last read_events returned rows and apply.calls.size == rows.size
  }

  claim if succeeds { apply never failed }

  // A tally is printed if it's asked for, unless the run stops.
  claim (print_tally called) == (succeeds and options.tally)

  var shadow = Shadow()
  for numbered in read_events(options.file) {
    apply(edit shadow, numbered.event) catch BadEvent(problem) {
      fail Failure { exit_code: bad_input, message: wording.bad_event_text(numbered.line, problem) }
    }
  }

  if options.profiles { print_profiles(shadow) }
  print_summary(shadow)
  if options.tally { print_tally(shadow) }
}

spec fn as_lines(lines: [Text]) -> [u8] { lines.flat_map(line => "{line}\n".bytes) }

fn apply(edit shadow: Shadow, event: Event) {
  claim Shadow.apply.calls.size == 1
  claim before Shadow.apply(given, applied) { identical(given, old shadow) and applied == event }
  claim fails == (Shadow.apply failed _)
  claim (Shadow.apply failed Disagreement(_)) == (fails Failure(failure) and failure.exit_code == 1)

  // All that's found is printed, and nothing else.
  claim if succeeds {
    last Shadow.apply returned finding
      and io.printed()
        == if finding is some(found) { as_lines(wording.finding_lines(found)) } else { [] }
  }

  finding = shadow.apply(event) catch Disagreement(disagreement) {
    fail Failure { exit_code: disagreed, message: wording.disagreement_text(disagreement) }
  }

  if finding is some(found) { print_lines(wording.finding_lines(found)) }
}

fn print_lines(lines: [Text]) {
  claim io.printed() == as_lines(lines)

  for line in lines { Console.print(line) }
}

fn print_profiles(shadow: Shadow) {
  numbers = shadow.cards.map((first_number, card) => (card.number_in_use, first_number))
  for (number_in_use, first_number) in numbers.sorted() {
    card = shadow.cards[first_number]
    legacy = card.legacy.profile()
    print_lines(wording.profile_lines(number_in_use, legacy, card.replacement.profile))
  }
}

fn print_summary(shadow: Shadow) { print_lines(wording.summary_lines(shadow.totals)) }

fn print_tally(shadow: Shadow) {
  claim io.printed() == as_lines(wording.tally_lines(tally.of(shadow.standings())))

  print_lines(wording.tally_lines(tally.of(shadow.standings())))
}

fn run(command: Command) {
  // The command that was asked for is run with its own options, and its failure is passed on.
  claim before demo(options) { command == Command.demo(options) }
  claim before compare(options) { command == Command.compare(options) }
  claim if command is :demo(_) { demo called }
  claim if command is :compare(_) { compare called }
  claim if succeeds { demo never failed and compare never failed }

  match command {
    :demo(options) => demo(options)
    :invent(options) => for line in events.encode(options.events()).lines() { Console.print(line) }
    :compare(options) => compare(options)
  }
}

fn main() -> u8 {
  // A run that was stopped never looks like a success.
  claim if run failed _ { result != 0 }

  command = cli.read<Command>("unlearn") catch e { return cli.report(e) }
  run(command) catch failure {
    return io.report(failure.exit_code, "unlearn: {system.unquoted_line(failure.message)}")
  }

  0
}
