// Purchases, rulings and reissues as CSV, one to a row, in the order that they arrived.

import csv
import ./layout { Layout, Warning, line_count }
import ./profile { Cents, Purchase }
import ./shadow { Event, Reissue, Sale }

pub type Money = Decimal(2)

type Kind = purchase | fraud | genuine | reissue

// A ruling has only the id of its purchase. A reissue has the closed number in `id`, and its
// successor in `card`.
data Row { event: Kind, id: u64, card: u64? = none, shop: u64? = none, amount: Money? = none }
Row is csv.Csv

const columns: List<Text> = csv.column_names<Row>()

data Header { line: Size, names: List<Text> }

// A row that has the whole file refused. The header counts as a row.
pub data BadRow { line: Size, mistake: Mistake }

pub type Mistake =
  | missing_header
  | repeated_column(name: Text)
  | incomplete_purchase
  | amount_out_of_range
  | detailed_report
  | detailed_genuine
  | malformed_reissue

pub data NumberedEvent { line: Size, event: Event }

pub data Feed { events: List<NumberedEvent>, warnings: List<Warning> }

pub fn decode(text: Str) -> Feed {
  header = read_header(text)
  simplified = without_other_names(text, header)
  var reader = csv.named_reader(simplified, ','), events = List<NumberedEvent>(), layout = Layout()
  layout.add_row(header.line, header.names)
  while reader.next() {
    events.push(read_event(reader))
    layout.add_row(reader.line, reader.row)
  }

  Feed { events, warnings: layout.finish(text) }
}

// The event in the reader's current row.
fn read_event(reader: csv.Reader) -> NumberedEvent {
  row = reader.decode<Row>()
  event = event_of(row) catch mistake { fail BadRow { line: reader.line, mistake } }
  NumberedEvent { line: reader.line, event }
}

// The first row, which has to name each of our columns once.
fn read_header(text: Str) -> Header {
  var reader = csv.reader(text, ',')
  if not reader.next() { fail BadRow { line: 1, mistake: :missing_header } }

  for name in columns {
    if reader.row.count(cell => cell == name) > 1 {
      fail BadRow { line: reader.line, mistake: :repeated_column(name) }
    }
  }

  if not columns.all(name => reader.row.has(name)) {
    fail BadRow { line: 1, mistake: :missing_header }
  }

  Header { line: reader.line, names: reader.row }
}

// `csv.named_reader` refuses a repeated name unless it's empty, so the ignored columns lose theirs.
// The header then fits on its last line, and every later row stays on the line where it was.
fn without_other_names(text: Str, header: Header) -> Text {
  last_line = header.line + line_count(header.names) - 1
  var later_rows = text
  for _ in 0..last_line { later_rows = later_rows.cut('\n').1 else "" }

  names = header.names.map(name => if columns.has(name) { name[..] } else { "" })
  "{"\n".repeat(last_line - 1)}{names.join(",")}\n{later_rows}"
}

fn event_of(row: Row) -> Event {
  match (row.event, row.card, row.shop, row.amount) {
    (:purchase, some(card), some(shop), some(amount)) => {
      cents = Cents.of(amount.units) else fail Mistake.amount_out_of_range
      :purchase(Sale { id: row.id, card, purchase: Purchase { shop, cents } })
    }
    (:purchase, _, _, _) => fail Mistake.incomplete_purchase
    (:fraud, none, none, none) => :ruling(row.id, :fraud)
    (:fraud, _, _, _) => fail Mistake.detailed_report
    (:genuine, none, none, none) => :ruling(row.id, :genuine)
    (:genuine, _, _, _) => fail Mistake.detailed_genuine
    (:reissue, some(successor), none, none) => :reissue(Reissue { closed: row.id, successor })
    (:reissue, _, _, _) => fail Mistake.malformed_reissue
  }
}

pub fn encode(events: [Event]) -> Text {
  var writer = csv.Writer.for_programs(',', line_ending: :lf)
  writer.write_header<Row>()
  for event in events {
    writer.write_record(row_of(event)) catch _ { panic("every Row fits its own header") }
  }

  writer.take_text()
}

fn row_of(event: Event) -> Row {
  match event {
    :purchase(Sale { id, card, purchase }) => Row {
      event: :purchase,
      id,
      card,
      shop: purchase.shop,
      amount: Money.units(purchase.cents),
    }
    :ruling(id, :fraud) => Row { event: :fraud, id }
    :ruling(id, :genuine) => Row { event: :genuine, id }
    :reissue(Reissue { closed, successor }) => Row { event: :reissue, id: closed, card: successor }
  }
}
