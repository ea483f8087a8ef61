// These tests run `compare` on files with extra or repeated columns.
import random
import server/scenarios { CommandResult, run_command }
import ./command { expect_result, refused, stolen_card, with_tool }

// Nothing, one of our names with a difference, or any few bytes, which are seldom UTF-8.
fn any_other_name(edit rng: random.Rng) -> List<u8> {
  ours = ["event", "id", "card", "shop", "amount"][rng.below(5)]
  stray = List.filled_by(rng.between(1, 3), _ => u8(rng.below(256)))
  match rng.below(6) {
    0 => []
    1 => concat([ours.upper_ascii()])
    2 => concat([" {ours}"])
    3 => concat([ours, stray])
    4 => concat([stray, ours])
    else => stray
  }
}

fn as_cell(name: [u8]) -> List<u8> {
  needs_quotes = name.any(byte => byte is ',' | '"' | '\r' | '\n') or name.starts_with("\u{feff}")
  if needs_quotes { concat(["\"", name.replace("\"", "\"\""), "\""]) } else { copy name }
}

test "other columns are ignored, even if their names are the same or aren't UTF-8" with scenarios {
  // The second pair is "fee (€)" and "fee (£)" in Windows-1252.
  (first, last) = each(
    (concat(["note"]), concat(["note"])),
    (concat(["fee (", [0x80], ")"]), concat(["fee (", [0xa3], ")"])),
  )
  file = concat([first, ",event,id,card,shop,amount,", last, "\na,purchase,1,1,10,40.00,b\n"])
  expected = """
    card 1, old: usually 40.00, give or take 0.00, at shops [10]
    card 1, new: usually 40.00, give or take 0.00, at shops [10]
    1 purchase, 0 confirmed as fraud.
    Old and new agreed on the 1 made before any report on their card.
    0 later decisions changed: 0 now declined, 0 now approved.
    """
  expect_result("compare --profiles", file, CommandResult { stdout: expected + "\n" })
}

test "one of the five columns that's named twice is refused by name" with scenarios {
  name = each("event", "id", "card", "shop", "amount")
  file = "event,id,card,shop,amount,{name}\npurchase,1,1,10,40.00,11\n"
  (blank_lines, line) = each(("", 1), ("\n", 2))
  expect_result("compare", blank_lines + file, refused("line {line}: two columns are named {name}"))
}

test "other columns change no answer, wherever they are and whatever they're called" (seed: u32)
    with scenarios {
  set_time_limit(120s)
  var rng = random.new(seed)
  var rows = stolen_card.lines().map(line => line.split(',').map(cell => copy cell.bytes))
  var name = any_other_name(edit rng)
  for _ in 0..rng.between(1, 12) {
    if rng.chance(0.7) { name = any_other_name(edit rng) }
    column = rng.between(0, rows[0].size)
    rows[0].insert(column, as_cell(name))
    for edit row in rows[1..] { row.insert(column, concat(["7"])) }
  }

  file = concat([rows.map(row => row.join(",")).join("\n"), "\n"])
  with_tool(() => {
    shown = run_command("compare --profiles --tally", input: file)
    expect shown.exit_code == 0
    expect shown.stdout == run_command("compare --profiles --tally", input: stolen_card).stdout
  })
}
