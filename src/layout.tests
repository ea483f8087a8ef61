// These tests run `compare`, and look at its warnings.
import random
import server/scenarios { CommandResult, run_command }
import ./command { expect_result, header, refused, stolen_card_up_to, with_tool }
import ./events
import ./invent

fn several_lines_warning(line: Int, line_count: Int) -> Text {
  "unlearn: warning: line {line}: "
    + "this row takes {line_count} lines, so a stray quote may be hiding other rows\n"
}

fn no_ending_warning(line: Int) -> Text {
  "unlearn: warning: line {line}: "
    + "the last row has no line ending, so the file may have been cut short\n"
}

fn any_line_ending(edit rng: random.Rng) -> Str {
  if rng.chance(0.5) { "\n" } else { "\r\n" }
}

// Some ways to write a note, and how many line breaks each has. A CR alone isn't one.
const notes: [(Str, Int)] = [
  ("", 0),
  ("lunch", 0),
  ("\"\"", 0),
  ("\"Smith, \"\"J\"\"\"", 0),
  ("\"a\rb\"", 0),
  ("\"\n\"", 1),
  ("\"a\r\nb\"", 1),
  ("\"\"\"\n\n\"\"\"", 2),
  ("\"\nfraud,1,,,,\r\n\nb\"", 3),
]

test "two ditto marks are read as one note, with a warning" with scenarios {
  rows = """
    event,id,card,shop,amount,note
    purchase,1,1,10,40.00,lunch
    purchase,2,1,10,40.00,\"
    fraud,1,,,,
    purchase,3,1,10,40.00,\"
    """
  expected = """
    2 purchases, 0 confirmed as fraud.
    Old and new agreed on the 2 made before any report on their card.
    0 later decisions changed: 0 now declined, 0 now approved.
    """
  warned = CommandResult { stdout: expected + "\n", stderr: several_lines_warning(3, 3) }
  expect_result("compare", rows + "\n", warned)
}

test "a warning comes before the error that a hidden row leads to" with scenarios {
  rows = "event,id,card,shop,amount,note\npurchase,1,1,10,4,\"\npurchase,2,1,10,4,\"\nfraud,2,,,,\n"
  stopped = refused("line 4: there's no earlier purchase #2 to report")
  warned = CommandResult { ..stopped, stderr: several_lines_warning(2, 2) + stopped.stderr }
  expect_result("compare", rows, warned)
}

test "a run that stops has printed its warnings, and its line counts every line of the file"
    with scenarios {
  file = "\n\"our\nnote\",event,id,card,shop,amount\n,purchase,1,1,10,40.00\n"
    + "\n\"a\nb\",genuine,1,,,\n,reissue,2,3,,\n"
  stopped = refused(
    "line 8: card 2 isn't in use, so it can't be reissued",
    stdout: "genuine  #1 on card 1 (40.00 at shop 10)\n",
  )
  warnings = several_lines_warning(2, 2) + several_lines_warning(6, 2)
  expect_result("compare --tally", file, CommandResult {
    ..stopped,
    stderr: warnings + stopped.stderr,
  })
}

test "a file that's cut inside an amount is read as it stands, with a warning" with scenarios {
  expected = """
    fraud    #6 on card 1 (55.00 at shop 666)
               without it, #7 (95.00 at shop 666) would have been declined, so it's unlearned too
    9 purchases, 1 confirmed as fraud.
    Old and new agreed on the 8 made before any report on their card.
    0 later decisions changed: 0 now declined, 0 now approved.
    """
  warned = CommandResult { stdout: expected + "\n", stderr: no_ending_warning(11) }
  expect_result("compare", stolen_card_up_to(9) + "purchase,9,1,666,12", warned)
}

test "a file that's cut anywhere inside a row is refused, or gets a warning" with scenarios {
  whole = "{header}purchase,1,1,10,120.00\r\nreissue,1,23,,\n\nfraud,1,,,\n"
  with_tool(() => {
    for size in 0..=whole.size {
      kept = whole[..size]
      shown = run_command("compare", input: kept)
      if kept.ends_with("\n") {
        expect shown.exit_code == 0 and shown.stderr == ""
      } else if shown.exit_code == 0 {
        expect shown.stderr == no_ending_warning(1 + kept.count("\n"))
      } else {
        expect shown.exit_code == 2 and shown.stdout == ""
      }
    }
  })
}

test "however a file is laid out, just its suspect rows get warnings" (seed: u32) with scenarios {
  set_time_limit(120s)
  var rng = random.new(seed)
  plain = events.encode(invent.events(seed, 2, rng.below(6)))
  var file: Text = if rng.chance(0.2) { "\u{feff}" } else { "" }
  var warnings = ""
  rows = plain.lines()
  is_cut = rng.chance(0.5)
  for at, row in rows {
    while rng.chance(0.2) { file.add(any_line_ending(edit rng)) }
    line = 1 + file.count("\n")
    (first, first_breaks) = notes[rng.below(notes.size)]
    (last, last_breaks) = notes[rng.below(notes.size)]

    line_count = 1 + first_breaks + last_breaks
    if line_count > 1 { warnings.add(several_lines_warning(line, line_count)) }
    file.add("{first},{row},{last}")
    if is_cut and at == rows.size - 1 {
      warnings.add(no_ending_warning(line))
    } else {
      file.add(any_line_ending(edit rng))
    }
  }

  while not is_cut and rng.chance(0.2) { file.add(any_line_ending(edit rng)) }
  with_tool(() => {
    stdout = run_command("compare --profiles", input: plain).stdout
    expect run_command("compare --profiles", input: file)
      == CommandResult { stdout, stderr: warnings }
  })
}
