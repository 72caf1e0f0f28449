// Reads the table of stocked wire sizes.
import csv
import ./units { Length }

data Row { diameter: Length }
Row is csv.Csv

pub type NoWires {}

pub NoWires is Shown {
  fn text(self) -> LogLine { "the table has no wire sizes" }
}

// Reads CSV with a column named diameter, in any case. Other columns are ignored, so a supplier's
// list can be used as it is.
pub fn parse(table_text: Str) -> Set<Length> {
  var rows = csv.named_reader(table_text, ',')
  rows.rename_columns(name => name.trim().lower_ascii())
  var wires = Set<Length>()
  while rows.next() {
    // A spreadsheet saves a blank row as just its commas.
    if rows.row.all(cell => cell.is_blank()) { continue }
    wires.add(rows.decode<Row>().diameter)
  }

  if wires.is_empty() { fail NoWires {} }
  wires
}
