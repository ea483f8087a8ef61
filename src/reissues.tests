// What the command prints when a card gets a new number.
import server/scenarios { run_command }
import ./command {
  expect_output, expect_result, header, refused, reissued_once, stolen_card_up_to, with_tool,
}
import ./events { Money }

test "a successor isn't back in its warm-up" with scenarios {
  rows = """
    reissue,1,2,,
    purchase,6,2,666,5000.00
    purchase,7,2,10,41.00
    """
  expected = """
    reissue  card 1 as card 2
    card 2, old: usually 40.17, give or take 2.78, at shops [10, 11]
    card 2, new: usually 40.17, give or take 2.78, at shops [10, 11]
    7 purchases, 0 confirmed as fraud.
    Old and new agreed on the 7 made before any report on their card.
    0 later decisions changed: 0 now declined, 0 now approved.
    """
  expect_output("compare --profiles", stolen_card_up_to(5) + rows, expected)
}

test "a successor takes over each system's own profile, and the report" with scenarios {
  rows = """
    reissue,1,2,,
    purchase,11,2,666,130.00
    purchase,12,2,10,44.00
    """
  expected = """
    fraud    #6 on card 1 (55.00 at shop 666)
               without it, #7 (95.00 at shop 666) would have been declined, so it's unlearned too
    changed  #9 on card 1 (120.00 at shop 666): old approved (score 582), new declined (score 1000)
    reissue  card 1 as card 2
    changed  #11 on card 2 (130.00 at shop 666): old approved (score 393), new declined (score 1000)
    card 2, old: usually 62.15, give or take 25.26, at shops [10, 11, 666]
    card 2, new: usually 40.50, give or take 2.73, at shops [10, 11]
    12 purchases, 1 confirmed as fraud.
    Old and new agreed on the 8 made before any report on their card.
    2 later decisions changed: 2 now declined, 0 now approved.
    now declined: 0 fraud (0.00), 0 genuine (0.00), 2 open (250.00)
    now approved: 0 fraud (0.00), 0 genuine (0.00), 0 open (0.00)
    open     #11 on card 2 (130.00 at shop 666): now declined
    open     #9 on card 1 (120.00 at shop 666): now declined
    open     #7 on card 1 (95.00 at shop 666): unlearned
    """
  expect_output("compare --profiles --tally", stolen_card_up_to(11) + rows, expected)
}

test "a warm-up goes on through several reissues, and only the numbers in use are shown"
    with scenarios {
  rows = """
    purchase,1,7,10,40.00
    purchase,2,7,10,40.00
    purchase,3,5,20,12.50
    reissue,7,3,,
    purchase,4,3,10,40.00
    purchase,5,3,10,40.00
    reissue,3,8,,
    reissue,8,1,,
    purchase,6,1,11,90.00
    purchase,7,1,12,900.00
    reissue,5,9,,
    """
  expected = """
    reissue  card 7 as card 3
    reissue  card 3 as card 8
    reissue  card 8 as card 1
    reissue  card 5 as card 9
    card 1, old: usually 50.00, give or take 10.00, at shops [10, 11]
    card 1, new: usually 50.00, give or take 10.00, at shops [10, 11]
    card 9, old: usually 12.50, give or take 0.00, at shops [20]
    card 9, new: usually 12.50, give or take 0.00, at shops [20]
    7 purchases, 0 confirmed as fraud.
    Old and new agreed on the 7 made before any report on their card.
    0 later decisions changed: 0 now declined, 0 now approved.
    """
  expect_output("compare --profiles", header + rows, expected)
}

test "a report on a successor leaves the profile that it took over" with scenarios {
  rows = """
    reissue,1,2,,
    purchase,6,2,666,55.00
    purchase,7,2,666,95.00
    purchase,8,2,10,41.00
    fraud,6,,,
    purchase,9,2,666,120.00
    """
  expected = """
    reissue  card 1 as card 2
    fraud    #6 on card 2 (55.00 at shop 666)
               without it, #7 (95.00 at shop 666) would have been declined, so it's unlearned too
    changed  #9 on card 2 (120.00 at shop 666): old approved (score 582), new declined (score 1000)
    card 2, old: usually 57.77, give or take 18.97, at shops [10, 11, 666]
    card 2, new: usually 40.17, give or take 2.78, at shops [10, 11]
    9 purchases, 1 confirmed as fraud.
    Old and new agreed on the 8 made before any report on their card.
    1 later decision changed: 1 now declined, 0 now approved.
    """
  expect_output("compare --profiles", stolen_card_up_to(5) + rows, expected)
}

test "a late ruling on a closed number reaches its successors, and names the number it was made on"
    with scenarios {
  rows = """
    reissue,1,2,,
    purchase,7,2,666,95.00
    reissue,2,3,,
    purchase,8,3,10,41.00
    fraud,6,,,
    purchase,9,3,666,120.00
    reissue,3,4,,
    genuine,9,,,
    """
  expected = """
    reissue  card 1 as card 2
    reissue  card 2 as card 3
    fraud    #6 on card 1 (55.00 at shop 666)
               without it, #7 (95.00 at shop 666) would have been declined, so it's unlearned too
    changed  #9 on card 3 (120.00 at shop 666): old approved (score 582), new declined (score 1000)
    reissue  card 3 as card 4
    genuine  #9 on card 3 (120.00 at shop 666)
    card 4, old: usually 57.77, give or take 18.97, at shops [10, 11, 666]
    card 4, new: usually 40.17, give or take 2.78, at shops [10, 11]
    9 purchases, 1 confirmed as fraud, 1 as genuine.
    Old and new agreed on the 8 made before any report on their card.
    1 later decision changed: 1 now declined, 0 now approved.
    now declined: 0 fraud (0.00), 1 genuine (120.00), 0 open (0.00)
    now approved: 0 fraud (0.00), 0 genuine (0.00), 0 open (0.00)
    open     #7 on card 2 (95.00 at shop 666): unlearned
    """
  expect_output("compare --profiles --tally", stolen_card_up_to(6) + rows, expected)
}

test "a successor's profiles are listed in the order of its own number" with scenarios {
  rows = "purchase,1,1,5,8.00\npurchase,2,9,6,3.00\nreissue,1,10,,\n"
  with_tool(() => {
    shown = run_command("compare --profiles", input: header + rows).stdout
    expect shown.lines().filter(line => line.contains(", new: ")) == [
      "card 9, new: usually 3.00, give or take 0.00, at shops [6]",
      "card 10, new: usually 8.00, give or take 0.00, at shops [5]",
    ]
  })
}

test "a number that can't be used stops the run at its line" with scenarios {
  (row, message) = each(
    ("reissue,1,3,,", "card 1 isn't in use, so it can't be reissued"),
    ("reissue,4,3,,", "card 4 isn't in use, so it can't be reissued"),
    ("reissue,2,1,,", "card 1 has already been used, so it can't be a successor"),
    ("reissue,2,2,,", "card 2 has already been used, so it can't be a successor"),
  )
  stopped = refused("line 4: {message}", stdout: "reissue  card 1 as card 2\n")
  expect_result("compare --profiles", "{reissued_once}{row}\n", stopped)
}

test "late rulings rebuild a successor past a checkpoint, with more shops than slots"
    with scenarios {
  shops = List.filled(20, 10) + [17, 18, 19, 20, 21, 22, 23, 10, 11, 12, 13, 14, 15, 16]
  var honest = ""
  for at, shop in shops {
    id = at + 1
    honest.add("purchase,{id},1,{shop},{Money.units(40_00 + 7 * id)}\n")
  }

  rows = """
    purchase,35,1,666,55.00
    reissue,1,2,,
    purchase,36,2,666,95.00
    purchase,37,2,10,40.00
    purchase,38,2,10,40.00
    purchase,39,2,10,40.00
    purchase,40,2,10,40.00
    genuine,2,,,
    fraud,35,,,
    fraud,3,,,
    purchase,41,2,666,100.00
    purchase,42,3,1,9999999999.99
    purchase,43,4,1,0.01
    """
  expected = """
    reissue  card 1 as card 2
    genuine  #2 on card 1 (40.14 at shop 10)
    fraud    #35 on card 1 (55.00 at shop 666)
               without it, #36 (95.00 at shop 666) would have been declined, so it's unlearned too
    fraud    #3 on card 1 (40.21 at shop 10)
    changed  #41 on card 2 (100.00 at shop 666): old approved (score 472), new declined (score 872)
    card 2, old: usually 52.61, give or take 13.93, at shops [10, 11, 12, 13, 14, 15, 16, 20, 21, 22, 23, 666]
    card 2, new: usually 41.11, give or take 0.94, at shops [10, 11, 12, 13, 14, 15, 16, 19, 20, 21, 22, 23]
    card 3, old: usually 9999999999.99, give or take 0.00, at shops [1]
    card 3, new: usually 9999999999.99, give or take 0.00, at shops [1]
    card 4, old: usually 0.01, give or take 0.00, at shops [1]
    card 4, new: usually 0.01, give or take 0.00, at shops [1]
    43 purchases, 2 confirmed as fraud, 1 as genuine.
    Old and new agreed on the 42 made before any report on their card.
    1 later decision changed: 1 now declined, 0 now approved.
    now declined: 0 fraud (0.00), 0 genuine (0.00), 1 open (100.00)
    now approved: 0 fraud (0.00), 0 genuine (0.00), 0 open (0.00)
    open     #41 on card 2 (100.00 at shop 666): now declined
    open     #36 on card 2 (95.00 at shop 666): unlearned
    """
  expect_output("compare --profiles --tally", header + honest + rows, expected)
}
