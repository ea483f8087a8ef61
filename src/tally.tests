// These tests run `compare --tally`. model.tests compares the tally with a slow model's.
import server/scenarios
import ./command { expect_output, expect_result, header, refused, stolen_card_up_to, usual_rows }

test "the tally goes by a ruling that comes after the changed decision" with scenarios {
  rows = """
    genuine,7,,,
    fraud,9,,,
    """
  expected = """
    fraud    #6 on card 1 (55.00 at shop 666)
               without it, #7 (95.00 at shop 666) would have been declined, so it's unlearned too
    changed  #9 on card 1 (120.00 at shop 666): old approved (score 582), new declined (score 1000)
    genuine  #7 on card 1 (95.00 at shop 666)
    fraud    #9 on card 1 (120.00 at shop 666)
    card 1, old: usually 55.42, give or take 18.95, at shops [10, 11, 666]
    card 1, new: usually 46.88, give or take 10.98, at shops [10, 11, 666]
    10 purchases, 2 confirmed as fraud, 1 as genuine.
    Old and new agreed on the 8 made before any report on their card.
    1 later decision changed: 1 now declined, 0 now approved.
    now declined: 1 fraud (120.00), 0 genuine (0.00), 0 open (0.00)
    now approved: 0 fraud (0.00), 0 genuine (0.00), 0 open (0.00)
    """
  expect_output("compare --profiles --tally", stolen_card_up_to(11) + rows, expected)
}

test "the tally lists the largest amounts first, across cards, and ties as they arrived"
    with scenarios {
  usual = usual_rows(5)
    + usual_rows(4, card_number: 2, first_id: 11)
    + usual_rows(4, card_number: 3, first_id: 31)
  rows = """
    purchase,6,1,666,55.00
    purchase,15,2,66,30.00
    purchase,7,1,666,95.00
    fraud,6,,,
    fraud,15,,,
    purchase,29,1,666,120.00
    purchase,16,2,12,120.00
    purchase,8,1,666,110.00
    purchase,9,1,666,100.00
    fraud,8,,,
    genuine,9,,,
    purchase,35,3,66,30.00
    fraud,35,,,
    purchase,36,3,13,500.00
    genuine,35,,,
    """
  expected = """
    fraud    #6 on card 1 (55.00 at shop 666)
               without it, #7 (95.00 at shop 666) would have been declined, so it's unlearned too
    fraud    #15 on card 2 (30.00 at shop 66)
    changed  #29 on card 1 (120.00 at shop 666): old approved (score 560), new declined (score 1000)
    changed  #16 on card 2 (120.00 at shop 12): old declined (score 1000), new approved (score 0)
    changed  #8 on card 1 (110.00 at shop 666): old approved (score 298), new declined (score 1000)
    changed  #9 on card 1 (100.00 at shop 666): old approved (score 162), new declined (score 900)
    fraud    #8 on card 1 (110.00 at shop 666)
    genuine  #9 on card 1 (100.00 at shop 666)
    fraud    #35 on card 3 (30.00 at shop 66)
    changed  #36 on card 3 (500.00 at shop 13): old declined (score 1000), new approved (score 0)
    genuine  #35 on card 3 (30.00 at shop 66), so its report is withdrawn
               with it, #36 (500.00 at shop 13) would have been declined, so it's unlearned too
    22 purchases, 3 confirmed as fraud, 2 as genuine.
    Old and new agreed on the 17 made before any report on their card.
    5 later decisions changed: 3 now declined, 2 now approved.
    now declined: 1 fraud (110.00), 1 genuine (100.00), 1 open (120.00)
    now approved: 0 fraud (0.00), 0 genuine (0.00), 2 open (620.00)
    open     #36 on card 3 (500.00 at shop 13): now approved, unlearned
    open     #29 on card 1 (120.00 at shop 666): now declined
    open     #16 on card 2 (120.00 at shop 12): now approved
    open     #7 on card 1 (95.00 at shop 666): unlearned
    """
  expect_output("compare --tally", header + usual + rows, expected)
}

test "a run that stops prints no tally" with scenarios {
  rows = "purchase,1,1,10,40.00\ngenuine,1,,,\ngenuine,2,,,\npurchase,2,1,10,40.00\n"
  stopped = refused(
    "line 4: there's no earlier purchase #2 to confirm",
    stdout: "genuine  #1 on card 1 (40.00 at shop 10)\n",
  )
  expect_result("compare --tally", header + rows, stopped)
}

test "a purchase that both systems declined isn't in the tally, even if a report revises it"
    with scenarios {
  rows = """
    purchase,6,1,10,1.00
    purchase,7,1,10,1.00
    purchase,8,1,11,65.00
    fraud,6,,,
    fraud,7,,,
    genuine,6,,,
    genuine,7,,,
    """
  expected = """
    fraud    #6 on card 1 (1.00 at shop 10)
    fraud    #7 on card 1 (1.00 at shop 10)
               without it, #8 (65.00 at shop 11) would have been approved, but its decline stands
    genuine  #6 on card 1 (1.00 at shop 10), so its report is withdrawn
               with it, #8 (65.00 at shop 11) would have been declined after all
    genuine  #7 on card 1 (1.00 at shop 10), so its report is withdrawn
    card 1, old: usually 28.86, give or take 10.21, at shops [10]
    card 1, new: usually 28.86, give or take 10.21, at shops [10]
    8 purchases, 0 confirmed as fraud, 2 as genuine.
    Old and new agreed on the 8 made before any report on their card.
    0 later decisions changed: 0 now declined, 0 now approved.
    now declined: 0 fraud (0.00), 0 genuine (0.00), 0 open (0.00)
    now approved: 0 fraud (0.00), 0 genuine (0.00), 0 open (0.00)
    """
  expect_output("compare --profiles --tally", header + usual_rows(5) + rows, expected)
}
