fn problem(table_text: Str) -> Text? {
  _ = parse(table_text) catch e { return "{e}" }
  none
}

test "a size that's listed twice counts once" {
  expect parse("diameter\n0.08\n.0625\n0.080\n").keys() == [0.08, 0.0625]
}

test "a spreadsheet's file is read as it is" {
  expect parse("\u{feff}Part, Diameter \r\n\"MW, 80\", 0.08 \r\n,\r\n\r\n").keys() == [0.08]
}

test "a blank row is ignored, wherever it is and however many cells it has" {
  blank = each(",", " ", ",,")
  expect parse("{blank}\npart,diameter\na,0.08\n").keys() == [0.08]
  expect parse("part,diameter\na,0.08\n{blank}\nb,0.1\n").keys() == [0.08, 0.1]
}

test "only the diameter's column needs a name of its own" {
  header = each("price,diameter,price", "Price,diameter,price", " ,diameter, ")
  expect parse("{header}\n1,0.08,2\n").keys() == [0.08]
  expect problem("{each("diameter", " Diameter")},diameter\n2,0.08\n")
    == "two columns have the same name, on line 1"
}

test "a table needs a header and a size" {
  expect problem("") == "the table has no wire sizes"
  expect problem("diameter\n") == "the table has no wire sizes"
  expect problem("0.08\n0.09\n")
    == "diameter: there's no column with this name (the header is '0.08'), on line 1"
}

test "a bad size is refused with its line, and never skipped or rounded" {
  expect problem("diameter\n0.08\n{each("thick", "0.0393701")}\n")
    == "diameter: must be a number with at most 6 decimal places, on line 3"
  expect problem("diameter\n{each("0", "-0.08", "1000000.000001")}\n")
    == "diameter: has to be above 0 and at most 1000000, on line 2"
  expect problem("diameter\n0,08\n")
    == "a row has a different number of cells than the header, on line 2"
  expect problem("part,diameter\na,\n")
    == "diameter: is empty, but must be a number with at most 6 decimal places, on line 2"
}

test "a row with a comma too many or too few is refused, since its cells may have moved" {
  expect problem(",\npart,diameter,price\n{each("MW,80,0.08,5", "0.08,5")}\n")
    == "a row has a different number of cells than the header, on line 3"
}

test "a cell that spans lines is refused below the header, whatever else is in its row" {
  line_break = each("\n", "\r\n", "\r")
  row = each(
    "0.1,\"a{line_break}b\"",
    ",\"{line_break}\"",
    "\"{line_break}\"",
    "\"0.1{line_break}\",a",
  )
  expect problem("diameter,\"price\nper lb\"\n0.08,1\n\n{row}\n0.2,2\n")
    == "a quoted cell spans lines, on line 5"
}

test "a blank row above the header is ignored, even if it spans lines" {
  expect parse("\"\n\"\ndiameter\n0.08\n").keys() == [0.08]
}

test "every size that's written is read back" (first: Length, rest: List<Length>) {
  wires = [first].list() + rest
  expect parse("diameter\n" + wires.map(wire => "{wire}\n").join("")) == Set.of(wires)
}

// What else a supplier's list has, in its headings and its cells.
table Clutter | cell: Str {
  nothing     | ""
  spaces      | "  "
  word        | "price"
  capitals    | "PRICE"
  number      | "0.125"
  quoted      | "\"1/16\"\", bright\""
  two_lines   | "\"bright\nfinish\""
}

// Each blank row has this many commas, and may have spaces.
data Line { blank_rows_above: List<(Few, Bool)>, cells: [Clutter; 4] }
type Few = Int where 0 <= it <= 5

// Writes a row with the first `others` cells of the line, and `cell` among them.
fn Line.text(self, cell: Str, position: Int, others: Int) -> Text {
  var text = ""
  for (commas, has_spaces) in @blank_rows_above {
    text.add(List.filled(commas + 1, if has_spaces { " " } else { "" }).join(",") + "\n")
  }

  var row: List<Text> = @cells.first_items(others).map(clutter => copy clutter.cell)
  row.insert(position % (row.size + 1), cell)
  text + row.join(",") + "\n"
}

test "the stock is the diameter's column, unless a cell below the header spans lines" (
  header: Line,
  first: (Length, Line),
  rest: List<(Length, Line)>,
  position: Few,
  others: Few,
) {
  rows = [first].list() + rest
  var text = header.text("Diameter", position, others), stocked = Set<Length>()
  for (wire, line) in rows {
    row = line.text("{wire}", position, others)
    if line.cells.first_items(others).has(:two_lines) {
      starts_on = text.count("\n") + line.blank_rows_above.size + 1
      expect problem(text + row) == "a quoted cell spans lines, on line {starts_on}"
    } else {
      text.add(row)
      stocked.add(wire)
    }
  }

  if not stocked.is_empty() { expect parse(text) == stocked }
}

// What someone might type beside a size, with no thought for CSV.
table Typed | cell: Str {
  word      | "zinc"
  nothing   | ""
  ditto     | "\""
  quoted    | "\"zinc\""
  opened    | "\"bright"
  inch_mark | "1/8\""
}

table LineEnd | bytes: Str {
  lf          | "\n"
  crlf        | "\r\n"
  cr          | "\r"
}

test "every size that's typed below the header is read, or the table is refused" (
  lines: List<(Length, Typed, LineEnd)>,
  is_size_first: Bool,
) {
  // One bad line refuses a long table, so this tries each short run of its lines too.
  for start in 0..lines.size {
    for count in [2, 3, lines.size] {
      run = lines[start..].first_items(count)
      var text = if is_size_first { "diameter,finish\n" } else { "finish,diameter\n" }
      for (wire, typed, end) in run {
        text.add(if is_size_first { "{wire},{typed.cell}" } else { "{typed.cell},{wire}" })
        text.add(end.bytes)
      }

      wires = parse(text) catch _ { continue }
      expect wires == Set.of(run.map(((wire, _, _)) => wire))
    }
  }
}
