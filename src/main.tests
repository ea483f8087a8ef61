// The commands, their options and their exit codes. Each feature's tests of the whole command are
// in a file of their own, such as rulings.tests, and command.tests has the helpers that they share.
import server/scenarios { CommandResult, run_command, start_command }
import ./command { expect_output, expect_result, header, refused, stolen_card, with_tool }
import ./legacy { Assessment, Legacy, LegacyCard }
import ./profile { Profile }

test "a stolen card's decisions and profiles" with scenarios {
  expected = """
    fraud    #6 on card 1 (55.00 at shop 666)
               without it, #7 (95.00 at shop 666) would have been declined, so it's unlearned too
    changed  #9 on card 1 (120.00 at shop 666): old approved (score 582), new declined (score 1000)
    card 1, old: usually 55.42, give or take 18.95, at shops [10, 11, 666]
    card 1, new: usually 40.00, give or take 2.55, at shops [10, 11]
    10 purchases, 1 confirmed as fraud.
    Old and new agreed on the 8 made before any report on their card.
    1 later decision changed: 1 now declined, 0 now approved.
    """
  expect_output("compare stolen.csv --profiles", "", expected)
}

test "the demo is a comparison of the invented events, and has changes to show" with scenarios {
  with_tool(() => {
    shown = run_command("demo")
    expect shown.exit_code == 0 and shown.stdout.contains("changed  #")
    expect run_command("compare", input: run_command("invent").stdout) == shown
    expect run_command("invent --purchases 0") == CommandResult { stdout: header }
    expect run_command("demo --cards 0").exit_code == 2
  })
}

test "a seed always invents the same events" with scenarios {
  expected = """
    event,id,card,shop,amount
    purchase,1,3,44,77.33
    purchase,2,3,44,94.15
    purchase,3,3,85,95.49
    purchase,4,3,43,34.29
    purchase,5,3,107,65.23
    purchase,6,2,60,50.11
    purchase,7,3,80,92.13
    purchase,8,2,77,58.10
    """
  expect_output("invent --seed 3 --cards 3 --purchases 8", "", expected)
}

test "a seed always gives the same demo" with scenarios {
  expected = """
    fraud    #56 on card 1 (178.43 at shop 9067)
    fraud    #43 on card 1 (62.49 at shop 9067)
               without it, #57 (231.95 at shop 9067) would have been declined, so it's unlearned too
    fraud    #36 on card 1 (48.07 at shop 9067)
               without it, #44 (81.23 at shop 9067) would have been declined, so it's unlearned too
               without it, #47 (105.59 at shop 9067) would have been declined, so it's unlearned too
               without it, #48 (137.26 at shop 9067) would have been declined, so it's unlearned too
               without it, #65 (84.77 at shop 134) would have been declined, so it's unlearned too
    fraud    #57 on card 1 (231.95 at shop 9067)
    fraud    #48 on card 1 (137.26 at shop 9067)
    fraud    #47 on card 1 (105.59 at shop 9067)
    fraud    #44 on card 1 (81.23 at shop 9067)
    fraud    #105 on card 2 (14.86 at shop 9062)
    fraud    #129 on card 2 (19.31 at shop 9062)
    fraud    #145 on card 2 (25.10 at shop 9062)
    fraud    #249 on card 2 (17.23 at shop 9064)
    fraud    #237 on card 1 (45.59 at shop 9023)
    fraud    #253 on card 2 (29.10 at shop 9064)
    300 purchases, 13 confirmed as fraud.
    Old and new agreed on the 116 made before any report on their card.
    0 later decisions changed: 0 now declined, 0 now approved.
    """
  expect_output("demo --seed 7 --cards 2 --purchases 300", "", expected)
}

test "each option reaches the inventor" with scenarios {
  options = "--seed 7 --cards 9 --purchases 300"
  invented = events.encode(invent.events(7, 9, 300))
  with_tool(() => {
    expect run_command("invent {options}") == CommandResult { stdout: invented }
    expect run_command("demo {options}") == run_command("compare", input: invented)
  })
}

test "each card's own profiles are printed, in the order of the cards' numbers" with scenarios {
  rows = "purchase,1,10,5,8.00\npurchase,2,9,6,3.00\npurchase,3,9,4,5.00\nfraud,2,,,\n"
  with_tool(() => {
    shown = run_command("compare --profiles", input: header + rows).stdout
    expect shown.lines().filter(line => line.starts_with("card ")) == [
      "card 9, old: usually 4.00, give or take 1.00, at shops [4, 6]",
      "card 9, new: usually 5.00, give or take 0.00, at shops [4]",
      "card 10, old: usually 8.00, give or take 0.00, at shops [5]",
      "card 10, new: usually 8.00, give or take 0.00, at shops [5]",
    ]
  })
}

test "a file that's missing is refused" with scenarios {
  expect_result("compare x", "", refused("\"x\": no such file or folder"))
}

test "bad input is refused with its line" with scenarios {
  (rows, message) = each(
    ("fraud,4,,,\n", "line 2: there's no earlier purchase #4 to report"),
    ("genuine,4,,,\n", "line 2: there's no earlier purchase #4 to confirm"),
    ("purchase,4,1,1,5\npurchase,4,2,1,5\n", "line 3: there's already a purchase #4"),
    ("purchase,4,1,1,0\n", "line 2: an amount must be from 0.01 to 9999999999.99"),
  )
  expect_result("compare", header + rows, refused(message))
}

test "a disagreement before any report stops the run with exit code 1" {
  Legacy.score.answer_next(Assessment { score: 700, decision: :declined })
  var shadow = Shadow()
  first = events.decode(stolen_card).events[0].event
  message = "old and new disagree before any report: #1 on card 1 (38.00 at shop 10): "
    + "old approved (score 0), new declined (score 700)"
  expect apply(edit shadow, first) fails Failure { exit_code: 1, message: said } and said == message
}

test "different profiles end the tool with 1, and no summary" with scenarios {
  LegacyCard.profile.answer_next(Profile {})
  message = "old and new disagree before any report: "
    + "their profiles differ after #1 on card 1 (38.00 at shop 10)"
  stopped = CommandResult { exit_code: 1, stderr: "unlearn: {message}\n" }
  expect_result("compare stolen.csv", "", stopped)
}

test "a disagreement ends the demo with 1 too" with scenarios {
  LegacyCard.profile.answer_next(Profile {})
  with_tool(() => {
    stopped = run_command("demo")
    expect stopped.exit_code == 1 and stopped.stdout == ""
    expect stopped.stderr.contains("their profiles differ after #1 ")
  })
}

test "a reader that goes away ends the tool with 141" with scenarios {
  with_tool(() => {
    process = start_command("compare stolen.csv")
    process.close_output()
    expect process.wait_for_exit(1m) == 141
  })
}
