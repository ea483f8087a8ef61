// Helpers for the tests that run the real main on a simulated machine, and the input they share.
import server/scenarios { CommandResult, run_command }
import ./main

pub const header = "event,id,card,shop,amount\n"

const stolen_card_bytes: [u8] = embed "../examples/stolen-card.csv"

// README.md's example, which the machine also has as the file stolen.csv.
pub const stolen_card: Text = stolen_card_bytes.utf8_lossy()

// The header and this many rows of the stolen card's file.
pub fn stolen_card_up_to(rows: Size) -> Text { stolen_card.lines()[..1 + rows].join("\n") + "\n" }

// Purchases of 40.00 at shop 10, whose ids count up. Five of them end a card's warm-up.
pub fn usual_rows(count: Size, card_number: Int = 1, first_id: Int = 1) -> Text {
  List.filled_by(count, n => "purchase,{first_id + n},{card_number},10,40.00\n").join("")
}

// Card 1 makes one purchase, and is then closed for card 2. The next row is on line 4.
pub const reissued_once = header + usual_rows(1) + "reissue,1,2,,\n"

// For a test that compares several runs, or looks at only part of what's printed.
pub fn with_tool(scene: fn()) {
  scenarios.run(main.main, autostart: false, files: [("stolen.csv", stolen_card)], scene)
}

// Expects one run to end with exactly this exit code, output and standard error.
pub fn expect_result(command: Str, input: [u8], expected: CommandResult) {
  with_tool(() => { expect run_command(command, input: input) == expected })
}

// Expects a run to succeed with no warning. The input and the output each get their last line
// ending here, since a multi-line string has none.
pub fn expect_output(command: Str, input: Str, output: Str) {
  expect_result(command, "{input}\n", CommandResult { stdout: "{output}\n" })
}

// How a run ends on bad input, after whatever the earlier events printed.
pub fn refused(message: Str, stdout: Str = "") -> CommandResult {
  CommandResult { exit_code: 2, stdout, stderr: "unlearn: {message}\n" }
}
