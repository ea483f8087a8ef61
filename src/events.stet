// Purchases, rulings and reissues as CSV, one to a row, in the order that they arrived.

import csv
import ./columns
import ./layout { Layout, Warning }
import ./profile { Cents, Purchase }
import ./shadow { Event, Reissue, Sale }

pub type Money = Decimal(2)

type Kind = purchase | fraud | genuine | reissue

// A ruling has only the id of its purchase. A reissue has the closed number in `id`, and its
// successor in `card`.
data Row { event: Kind, id: u64, card: u64? = none, shop: u64? = none, amount: Money? = none }
Row is csv.Csv

// A row that has the whole file refused. The header counts as a row.
pub data BadRow { line: Size, mistake: Mistake }

pub type Mistake =
  | missing_header
  | repeated_column(name: Text)
  | incomplete_purchase
  | amount_out_of_range
  | detailed_report
  | detailed_genuine
  | malformed_reissue

pub data NumberedEvent { line: Size, event: Event }

pub data Feed { events: List<NumberedEvent>, warnings: List<Warning> }

pub fn decode(text: Str) -> Feed {
  header = columns.read_header(text, csv.column_names<Row>())
  var events = List<NumberedEvent>(), layout = Layout()
  layout.add_row(header.line, header.cells)
  header.for_each_row(text, reader => {
    events.push(read_event(reader))
    layout.add_row(reader.line, reader.row)
  })

  Feed { events, warnings: layout.finish(text) }
}

// The event in the reader's current row.
fn read_event(reader: csv.Reader) -> NumberedEvent {
  row = reader.decode<Row>()
  event = event_of(row) catch mistake { fail BadRow { line: reader.line, mistake } }
  NumberedEvent { line: reader.line, event }
}

fn event_of(row: Row) -> Event {
  match (row.event, row.card, row.shop, row.amount) {
    (:purchase, some(card_number), some(shop), some(amount)) => {
      cents = Cents.of(amount.units) else fail Mistake.amount_out_of_range
      :purchase(Sale { id: row.id, card_number, purchase: Purchase { shop, cents } })
    }
    (:purchase, _, _, _) => fail Mistake.incomplete_purchase
    (:fraud, none, none, none) => :ruling(row.id, :fraud)
    (:fraud, _, _, _) => fail Mistake.detailed_report
    (:genuine, none, none, none) => :ruling(row.id, :genuine)
    (:genuine, _, _, _) => fail Mistake.detailed_genuine
    (:reissue, some(successor), none, none) => :reissue(Reissue { closed: row.id, successor })
    (:reissue, _, _, _) => fail Mistake.malformed_reissue
  }
}

pub fn encode(events: [Event]) -> Text {
  var writer = csv.Writer.for_programs(',', line_ending: :lf)
  writer.write_header<Row>()
  for event in events {
    writer.write_record(row_of(event)) catch _ { panic("every Row fits its own header") }
  }

  writer.take_text()
}

fn row_of(event: Event) -> Row {
  match event {
    :purchase(Sale { id, card_number, purchase }) => Row {
      event: :purchase,
      id,
      card: card_number,
      shop: purchase.shop,
      amount: Money.units(purchase.cents),
    }
    :ruling(id, :fraud) => Row { event: :fraud, id }
    :ruling(id, :genuine) => Row { event: :genuine, id }
    :reissue(Reissue { closed, successor }) => Row { event: :reissue, id: closed, card: successor }
  }
}
