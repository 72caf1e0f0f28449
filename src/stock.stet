// Reads the table of stocked wire sizes.
import csv
import error
import ./units { Inches, Length }

const heading = "diameter"

pub type NoWires {}

pub NoWires is Shown {
  fn text(self) -> LogLine { "the table has no wire sizes" }
}

pub type CellSpansLines { line: Size }

pub CellSpansLines is Shown {
  fn text(self) -> LogLine { "a quoted cell spans lines, on line {@line}" }
}

// Reads CSV with a column named diameter, in any case. Blank rows are skipped and other columns may
// have any names, so a supplier's list can be used as it is. csv.named_reader would refuse some of
// them. Below the header, a cell that spans lines refuses the table whichever column it's in, and
// so does a row with too many or too few cells.
pub fn parse(table_text: Str) -> Set<Length> {
  var rows = csv.reader(table_text, ',')
  if not next_filled_row(edit rows) { fail NoWires {} }
  column = diameter_column(rows.row, rows.line)
  column_count = rows.row.size

  var wires = Set<Length>()
  while rows.next() {
    // Two ditto marks (") make one quoted cell, which would hide the sizes between them.
    if rows.row.any(cell => cell.has('\n') or cell.has('\r')) {
      fail CellSpansLines { line: rows.line }
    }

    if is_blank(rows.row) { continue }

    // A stray comma would put another column's number in the diameter's place.
    if rows.row.size != column_count {
      fail csv.ParseError { line: rows.line, kind: :wrong_cell_count }
    }

    wires.add(read_size(rows.row[column], rows.line))
  }

  if wires.is_empty() { fail NoWires {} }
  wires
}

fn next_filled_row(edit rows: csv.Reader) -> Bool {
  while rows.next() {
    if not is_blank(rows.row) { return true }
  }

  false
}

// A spreadsheet saves a blank row as just its commas.
fn is_blank(row: [Text]) -> Bool { row.all(cell => cell.is_blank()) }

fn diameter_column(header: [Text], line: Size) -> Int {
  names = header.map(name => name.trim().lower_ascii())
  if names.count(name => name == heading) > 1 {
    fail csv.ParseError { line, kind: :duplicate_column }
  }

  names.find(heading) else fail csv.RecordError {
    ..bad_column(line, "there's no column with this name"),
    hint: "the header is '{header.join(",").first_bytes(80)}'",
  }
}

fn read_size(cell: Str, line: Size) -> Length {
  if cell.is_blank() {
    fail bad_column(line, "is empty, but must be a number with at most 6 decimal places")
  }

  size = Inches.read(cell.trim())
    else fail bad_column(line, "must be a number with at most 6 decimal places")
  Length.of(size) else fail bad_column(line, "has to be above 0 and at most 1000000")
}

fn bad_column(line: Size, take message: error.Sentence) -> csv.RecordError {
  csv.RecordError { column: heading, line, message }
}
