// What the command prints for fraud reports and genuine rows, and the profiles that they leave.
import server/scenarios { run_command }
import ./command { expect_output, header, stolen_card_up_to, usual_rows, with_tool }

test "every kind of revision is printed, under its own card's report" with scenarios {
  rows = """
    purchase,100,1,10,50.00
    purchase,200,2,10,30.00
    purchase,101,1,10,20.00
    purchase,201,2,66,40.00
    purchase,102,1,8,71.00
    purchase,202,2,66,69.00
    fraud,101,,,
    fraud,201,,,
    fraud,100,,,
    fraud,200,,,
    fraud,200,,,
    fraud,102,,,
    purchase,103,1,9,69.00
    """
  expected = """
    fraud    #101 on card 1 (20.00 at shop 10)
               without it, #102 (71.00 at shop 8) would have been approved, but its decline stands
    fraud    #201 on card 2 (40.00 at shop 66)
               without it, #202 (69.00 at shop 66) would have been declined, so it's unlearned too
    fraud    #100 on card 1 (50.00 at shop 10)
               without it, #102 (71.00 at shop 8) would have been declined after all
    fraud    #200 on card 2 (30.00 at shop 10)
               without it, #202 (69.00 at shop 66) would have been approved after all, so it's learned again
    fraud    #102 on card 1 (71.00 at shop 8)
    changed  #103 on card 1 (69.00 at shop 9): old declined (score 615), new approved (score 590)
    23 purchases, 5 confirmed as fraud.
    Old and new agreed on the 22 made before any report on their card.
    1 later decision changed: 0 now declined, 1 now approved.
    """
  usual = usual_rows(8) + usual_rows(8, card_number: 2, first_id: 11)
  expect_output("compare", header + usual + rows, expected)
}

test "a purchase that's already genuine outlasts a report" with scenarios {
  rows = """
    genuine,7,,,
    genuine,7,,,
    purchase,8,1,10,41.00
    fraud,6,,,
    purchase,9,1,11,39.00
    """
  expected = """
    genuine  #7 on card 1 (95.00 at shop 666)
    fraud    #6 on card 1 (55.00 at shop 666)
    card 1, old: usually 47.64, give or take 11.32, at shops [10, 11, 666]
    card 1, new: usually 46.88, give or take 10.98, at shops [10, 11, 666]
    9 purchases, 1 confirmed as fraud, 1 as genuine.
    Old and new agreed on the 8 made before any report on their card.
    0 later decisions changed: 0 now declined, 0 now approved.
    """
  expect_output("compare --profiles", stolen_card_up_to(7) + rows, expected)
}

test "a withdrawn report can be made again" with scenarios {
  rows = """
    genuine,6,,,
    fraud,6,,,
    fraud,6,,,
    purchase,9,1,666,120.00
    """
  expected = """
    fraud    #6 on card 1 (55.00 at shop 666)
               without it, #7 (95.00 at shop 666) would have been declined, so it's unlearned too
    genuine  #6 on card 1 (55.00 at shop 666), so its report is withdrawn
               with it, #7 (95.00 at shop 666) would have been approved after all, so it's learned again
    fraud    #6 on card 1 (55.00 at shop 666)
               without it, #7 (95.00 at shop 666) would have been declined, so it's unlearned too
    changed  #9 on card 1 (120.00 at shop 666): old approved (score 582), new declined (score 1000)
    card 1, old: usually 57.77, give or take 18.97, at shops [10, 11, 666]
    card 1, new: usually 40.17, give or take 2.78, at shops [10, 11]
    9 purchases, 1 confirmed as fraud.
    Old and new agreed on the 8 made before any report on their card.
    1 later decision changed: 1 now declined, 0 now approved.
    """
  expect_output("compare --profiles", stolen_card_up_to(9) + rows, expected)
}

test "a withdrawn report lists what it revises, and the changed decision stays open"
    with scenarios {
  rows = """
    genuine,6,,,
    purchase,11,1,10,40.00
    """
  expected = """
    fraud    #6 on card 1 (55.00 at shop 666)
               without it, #7 (95.00 at shop 666) would have been declined, so it's unlearned too
    changed  #9 on card 1 (120.00 at shop 666): old approved (score 582), new declined (score 1000)
    genuine  #6 on card 1 (55.00 at shop 666), so its report is withdrawn
               with it, #7 (95.00 at shop 666) would have been approved after all, so it's learned again
               with it, #9 (120.00 at shop 666) would have been approved, but its decline stands
    card 1, old: usually 53.49, give or take 18.50, at shops [10, 11, 666]
    card 1, new: usually 46.69, give or take 10.86, at shops [10, 11, 666]
    11 purchases, 0 confirmed as fraud, 1 as genuine.
    Old and new agreed on the 8 made before any report on their card.
    1 later decision changed: 1 now declined, 0 now approved.
    now declined: 0 fraud (0.00), 0 genuine (0.00), 1 open (120.00)
    now approved: 0 fraud (0.00), 0 genuine (0.00), 0 open (0.00)
    open     #9 on card 1 (120.00 at shop 666): now declined
    """
  expect_output("compare --profiles --tally", stolen_card_up_to(11) + rows, expected)
}

test "a genuine purchase that was declined stays unlearned, and a tally of zeros is printed"
    with scenarios {
  rows = """
    purchase,6,1,77,90.00
    genuine,6,,,
    purchase,7,1,77,75.00
    fraud,7,,,
    genuine,7,,,
    purchase,8,1,77,75.00
    """
  expected = """
    genuine  #6 on card 1 (90.00 at shop 77)
    fraud    #7 on card 1 (75.00 at shop 77)
    genuine  #7 on card 1 (75.00 at shop 77), so its report is withdrawn
    card 1, old: usually 40.00, give or take 0.00, at shops [10]
    card 1, new: usually 40.00, give or take 0.00, at shops [10]
    8 purchases, 0 confirmed as fraud, 2 as genuine.
    Old and new agreed on the 7 made before any report on their card.
    0 later decisions changed: 0 now declined, 0 now approved.
    now declined: 0 fraud (0.00), 0 genuine (0.00), 0 open (0.00)
    now approved: 0 fraud (0.00), 0 genuine (0.00), 0 open (0.00)
    """
  expect_output("compare --profiles --tally", header + usual_rows(5) + rows, expected)
}

test "a second report can put a thief's purchase in the warm-up, so that it's learned again"
    with scenarios {
  rows = """
    purchase,6,1,666,55.00
    purchase,7,1,666,95.00
    fraud,6,,,
    fraud,5,,,
    purchase,8,1,666,100.00
    """
  expected = """
    fraud    #6 on card 1 (55.00 at shop 666)
               without it, #7 (95.00 at shop 666) would have been declined, so it's unlearned too
    fraud    #5 on card 1 (40.00 at shop 10)
               without it, #7 (95.00 at shop 666) would have been approved after all, so it's learned again
    card 1, old: usually 56.25, give or take 14.69, at shops [10, 666]
    card 1, new: usually 59.17, give or take 17.33, at shops [10, 666]
    8 purchases, 2 confirmed as fraud.
    Old and new agreed on the 7 made before any report on their card.
    0 later decisions changed: 0 now declined, 0 now approved.
    now declined: 0 fraud (0.00), 0 genuine (0.00), 0 open (0.00)
    now approved: 0 fraud (0.00), 0 genuine (0.00), 0 open (0.00)
    """
  expect_output("compare --profiles --tally", header + usual_rows(5) + rows, expected)
}

test "one old report can unlearn most of a card's later history" with scenarios {
  small = List.filled_by(5, n => "purchase,{2 + n},1,20,5.00\n").join("")
  rows = "purchase,1,1,666,40.00\n" + small + usual_rows(100, first_id: 7)
  with_tool(() => {
    shown =
      run_command("compare", input: header + rows + "fraud,1,,,\n" + usual_rows(1, first_id: 200))
    expect shown.stdout.count("so it's unlearned too") == 100
    expect shown.stdout.ends_with("1 later decision changed: 1 now declined, 0 now approved.\n")
  })
}
