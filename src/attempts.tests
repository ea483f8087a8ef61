// What the command prints for an attempt, which is a purchase row on a number that's closed.
import random
import server/scenarios { run_command }
import ./command {
  expect_output, expect_result, header, refused, reissued_once, usual_rows, with_tool,
}

fn any_ruling(edit rng: random.Rng) -> Str {
  if rng.chance(0.6) { "fraud" } else { "genuine" }
}

test "an attempt on a closed number is turned away, and the run goes on" with scenarios {
  rows = """
    reissue,1,2,,
    purchase,6,1,666,50.00
    purchase,7,2,666,75.00
    purchase,8,3,20,30.00
    """
  expected = """
    reissue  card 1 as card 2
    closed   #6 on card 1 (50.00 at shop 666)
    card 2, old: usually 40.00, give or take 0.00, at shops [10]
    card 2, new: usually 40.00, give or take 0.00, at shops [10]
    card 3, old: usually 30.00, give or take 0.00, at shops [20]
    card 3, new: usually 30.00, give or take 0.00, at shops [20]
    7 purchases, 0 confirmed as fraud.
    Old and new agreed on the 7 made before any report on their card.
    0 later decisions changed: 0 now declined, 0 now approved.
    now declined: 0 fraud (0.00), 0 genuine (0.00), 0 open (0.00)
    now approved: 0 fraud (0.00), 0 genuine (0.00), 0 open (0.00)
    """
  expect_output("compare --profiles --tally", header + usual_rows(5) + rows, expected)
}

test "a purchase on a closed number isn't learned or counted" with scenarios {
  expected = """
    reissue  card 1 as card 2
    closed   #2 on card 1 (40.00 at shop 10)
    card 2, old: usually 40.00, give or take 0.00, at shops [10]
    card 2, new: usually 40.00, give or take 0.00, at shops [10]
    1 purchase, 0 confirmed as fraud.
    Old and new agreed on the 1 made before any report on their card.
    0 later decisions changed: 0 now declined, 0 now approved.
    """
  expect_output("compare --profiles", reissued_once + "purchase,2,1,10,40.00", expected)
}

test "a ruling on an attempt that was turned away does nothing" with scenarios {
  rows = """
    reissue,1,2,,
    reissue,2,3,,
    purchase,6,2,666,50.00
    purchase,7,1,10,40.00
    fraud,6,,,
    genuine,7,,,
    genuine,6,,,
    purchase,8,3,10,44.00
    """
  expected = """
    reissue  card 1 as card 2
    reissue  card 2 as card 3
    closed   #6 on card 2 (50.00 at shop 666)
    closed   #7 on card 1 (40.00 at shop 10)
    card 3, old: usually 40.67, give or take 0.67, at shops [10]
    card 3, new: usually 40.67, give or take 0.67, at shops [10]
    6 purchases, 0 confirmed as fraud.
    Old and new agreed on the 6 made before any report on their card.
    0 later decisions changed: 0 now declined, 0 now approved.
    """
  expect_output("compare --profiles", header + usual_rows(5) + rows, expected)
}

test "an attempt can't share its id with a purchase or another attempt" with scenarios {
  (id, number) = each((1, 1), (2, 1), (2, 2))
  rows = "purchase,2,1,666,50.00\npurchase,{id},{number},10,40.00\n"
  stopped = refused(
    "line 5: there's already a purchase #{id}",
    stdout: "reissue  card 1 as card 2\nclosed   #2 on card 1 (50.00 at shop 666)\n",
  )
  expect_result("compare", reissued_once + rows, stopped)
}

test "attempts on closed numbers, ruled on or not, add their own lines and change no other" (
  seed: u32,
) with scenarios {
  set_time_limit(120s)
  var rng = random.new(seed), numbers = [1, 2], closed = List<Int>(), attempts = List<Int>()
  var clean = header + "purchase,1,1,1,40.00\npurchase,2,2,1,40.00\n"
  var tried = copy clean, turned_away = ""
  for id in 3..50 {
    edit number = numbers[rng.below(2)]
    var rows = "purchase,{id},{number},{rng.below(5)},{rng.between(1, 10) * rng.between(5, 12)}\n"
    if rng.chance(0.2) { rows.add("{any_ruling(edit rng)},{rng.between(1, id)},,,\n") }
    if rng.chance(0.1) {
      rows.add("reissue,{number},{id},,\n")
      closed.push(number)
      number = id
    }

    clean.add(rows)
    tried.add(rows)
    if rng.chance(0.4) and rng.choice(closed) is some(old_number) {
      shop = rng.below(5)
      tried.add("purchase,{100 + id},{old_number},{shop},40.00\n")
      attempts.push(100 + id)
      turned_away.add("closed   #{100 + id} on card {old_number} (40.00 at shop {shop})\n")
    }

    if rng.chance(0.3) and rng.choice(attempts) is some(attempt) {
      tried.add("{any_ruling(edit rng)},{attempt},,,\n")
    }
  }

  with_tool(() => {
    expected = run_command("compare --profiles --tally", input: clean)
    shown = run_command("compare --profiles --tally", input: tried)
    expect shown.exit_code == 0 and shown.stderr == ""
    expect shown.stdout.lines().filter(line => line.starts_with("closed ")) == turned_away.lines()
    expect shown.stdout.lines().filter(line => not line.starts_with("closed "))
      == expected.stdout.lines()
  })
}
