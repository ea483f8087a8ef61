// unlearn compare [FILE]
//
// Runs card purchases through the older C profile and through its replacement, which can unlearn
// fraud, and lists the decisions that change.
import cli
import io
import system
import ./events
import ./shadow { BadEvent, Disagreement, Event, Shadow }
import ./wording

// Compares an older card-spending profile with one that can unlearn fraud.
type Command =
  | compare(Compare)  // run a CSV file of purchases and reports through both

data Compare {
  file: cli.File?,  // standard input if it's left out
  profiles: Bool,   // also print each card's final profiles
}

Command is cli.Cli
Compare is cli.Cli { file as "FILE" }

const disagreed: u8 = 1
const bad_input: u8 = 2

type Failure { exit_code: u8, message: Text }

fn read_events(file: cli.File?) -> List<events.NumberedEvent> {
  // The cells that matter are ASCII, so a stray byte in one of them is still refused.
  events.decode(io.reader_or_stdin(file?.path()).read_all().utf8_lossy()) catch e {
    fail Failure { exit_code: bad_input, message: "{e}" }
  }
}

fn compare(options: Compare) {
  var shadow = Shadow()
  for numbered in read_events(options.file) {
    apply(edit shadow, numbered.event) catch BadEvent(problem) {
      message = "line {numbered.line}: {wording.bad_event_text(problem)}"
      fail Failure { exit_code: bad_input, message }
    }
  }

  print_results(shadow, options.profiles)
}

fn apply(edit shadow: Shadow, event: Event) {
  finding = shadow.apply(event) catch Disagreement(disagreement) {
    fail Failure { exit_code: disagreed, message: wording.disagreement_text(disagreement) }
  }

  if finding is some(found) {
    for line in wording.finding_lines(found) { Console.print(line) }
  }
}

fn print_results(shadow: Shadow, with_profiles: Bool) {
  if with_profiles {
    for card in shadow.cards.keys().sorted() {
      pair = shadow.cards[card]
      Console.print("card {card}, old: {wording.profile_text(pair.legacy.profile())}")
      Console.print("card {card}, new: {wording.profile_text(pair.replacement.profile)}")
    }
  }

  for line in wording.summary_lines(shadow.totals) { Console.print(line) }
}

fn main() -> u8 {
  command = cli.read<Command>("unlearn") catch e { return cli.report(e) }
  :compare(options) = command
  compare(options) catch failure {
    return io.report(failure.exit_code, "unlearn: {system.unquoted_line(failure.message)}")
  }

  0
}
