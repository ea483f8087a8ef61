import server/scenarios { CommandResult, run_command, write_file }
import ./command { expect_result, header, refused, reissued_once, with_tool }
import ./wording

fn refusal(rows: Str) -> Text {
  _ = decode(header + rows) catch BadRow(bad) { return wording.bad_row_text(bad) }
  "accepted"
}

test "events are written as CSV" {
  sale = Sale { id: 7, card_number: 2, purchase: Purchase { shop: 30, cents: 12_50 } }
  expect encode([:purchase(sale), :ruling(7, :fraud)])
    == header + "purchase,7,2,30,12.50\nfraud,7,,,\n"
}

test "what's written reads back the same" (events: List<Event>) {
  expect decode(encode(events)).events.map(numbered => numbered.event) == events
}

test "a spreadsheet's export is read by its columns' names" {
  sample = "\u{feff}id,amount,note,shop,card,event\r\n"
    + "7,12.5,\"Smith, \"\"J\"\"\r\nand Sons\",30,002,purchase\r\n"
    + "\r\n"
    + "7,,chargeback,,,fraud"
  sale = Sale { id: 7, card_number: 2, purchase: Purchase { shop: 30, cents: 12_50 } }
  expect decode(sample).events.map(row => (row.line, row.event))
    == [(2, :purchase(sale)), (5, :ruling(7, :fraud))]
}

test "an amount is checked where it comes in" {
  expect refusal("purchase,1,1,1,0.01\npurchase,2,1,1,9999999999.99\n") == "accepted"
  expect refusal("purchase,1,1,1,{each("0", "-5.00", "10000000000.00")}\n")
    == "line 2: an amount must be from 0.01 to 9999999999.99"
  expect decode(header + "purchase,1,1,1,1.005\n") fails csv.RecordError { line: 2, .. }
}

test "a row must have just the cells that its event needs" {
  expect refusal("fraud,1,,,\npurchase,1,1,,5.00\n")
    == "line 3: a purchase needs a card, a shop and an amount"
  expect refusal("fraud,1,4,,\n") == "line 2: a fraud report takes only the id of its purchase"
  expect refusal("genuine,1,{each("4,,", ",4,", ",,4")}\n")
    == "line 2: a genuine row takes only the id of its purchase"
  expect decode(header + "refund,1,1,1,5.00\n") fails csv.RecordError { line: 2, .. }
}

test "a reissue has both numbers, and nothing else" {
  expect decode(header + "reissue,1,2,,\n").events[0].event
    == Event.reissue(Reissue { closed: 1, successor: 2 })
  expect refusal("reissue,1,{each(",,", "2,4,", "2,,4")}\n")
    == "line 2: a reissue takes just the closed number and its successor"
  expect decode(header + "reissue,,2,,\n") fails csv.RecordError { line: 2, .. }
}

test "damaged input never panics" (position: u16, new_byte: u8?) {
  var input = copy (header + "purchase,7,2,30,12.50\nfraud,7,,,\n").bytes
  at = Int(position) % input.size
  if new_byte is some(byte) { input[at] = byte } else { input.truncate(at) }
  _ = decode(input.utf8_lossy()) catch _ {}
}

test "input with no header isn't taken for an empty list" {
  expect decode(each("", "a,b\n", "purchase,1,2,3,5.00\n")) fails BadRow {
    line: 1,
    mistake: :missing_header,
  }
}

test "a row's line counts the blank lines and line breaks in and around the header" {
  file = "\u{feff}\r\n\n\"a\nb\",event,id,card,shop,amount,\"a\nb\"\r\n\n,fraud,1,4,,,\n"
  expect decode(file) fails BadRow { line: 7, mistake: :detailed_report }
}

test "an export is read from a file, and its numbers may have leading zeros" with scenarios {
  export = "amount,note,shop,card,id,event\r\n"
    + "12.5,\"Smith, \"\"J\"\"\",30,002,007,purchase\r\n"
    + "\r\n"
    + "20,,31,10,8,purchase\r\n"
    + "17.50,,4,2,9,purchase\r\n"
    + ",chargeback,,,7,fraud\r\n"
  expected = """
    fraud    #7 on card 2 (12.50 at shop 30)
    card 2, old: usually 15.00, give or take 2.50, at shops [4, 30]
    card 2, new: usually 17.50, give or take 0.00, at shops [4]
    card 10, old: usually 20.00, give or take 0.00, at shops [31]
    card 10, new: usually 20.00, give or take 0.00, at shops [31]
    3 purchases, 1 confirmed as fraud.
    Old and new agreed on the 3 made before any report on their card.
    0 later decisions changed: 0 now declined, 0 now approved.
    """
  with_tool(() => {
    write_file("export.csv", export)
    expect run_command("compare export.csv --profiles") == CommandResult { stdout: expected + "\n" }
  })
}

test "one refund has the whole file refused, before anything runs" with scenarios {
  rows = "purchase,1,1,10,40.00\nfraud,1,,,\npurchase,2,1,10,-40.00\n"
  stopped = refused("line 4: an amount must be from 0.01 to 9999999999.99")
  expect_result("compare", header + rows, stopped)
}

test "a detailed genuine row is refused before anything runs" with scenarios {
  rows = "purchase,1,1,10,40.00\nfraud,1,,,\ngenuine,1,1,10,40.00\n"
  stopped = refused("line 4: a genuine row takes only the id of its purchase")
  expect_result("compare", header + rows, stopped)
}

test "a malformed reissue is refused before anything runs" with scenarios {
  stopped = refused("line 4: a reissue takes just the closed number and its successor")
  expect_result("compare --profiles", reissued_once + "reissue,2,3,10,\n", stopped)
}
