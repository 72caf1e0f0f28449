// Lays out designs as a table, or says why there are none.
import unicode
import ./caution { Caution, stress_at_solid }
import ./design { Design }
import ./request { Request }
import ./search { Refusals }

data Column { title: Text, unit: Text = "", cells: List<Text> }

// Returns a table of the first `top` designs, under a line that says how many there are.
pub fn ranking(request: Request, designs: [Design], top: Int) -> Text {
  require top >= 1

  shown = designs[..min(top, designs.size)]
  count = if designs.size == 1 { "1 design passes" } else { "{designs.size} designs pass" }
  extent = if shown.size < designs.size { "the best {shown.size}" } else { "the best first" }
  "{count} for {request.rate.float} lbf/in +/- {request.tolerance.float}%. Showing {extent}.\n\n"
    + format_columns(columns(request, shown))
    + "\n"
    + legend(request, shown)
}

// Says why nothing passed, so that the designer knows what to change.
pub fn no_design(refusals: Refusals) -> Text {
  if refusals == Refusals {} {
    return "no design passes: every wire is too thick for the solid height limit, or for the "
      + "free length less the deflection"
  }

  reasons = [
    (refusals.too_stiff, "too stiff at the nearest allowed diameter"),
    (refusals.too_soft, "too soft at the nearest allowed diameter"),
    (refusals.overstressed, "on rate, but overstressed"),
    (refusals.too_fine, "too fine for a mean diameter in steps of 0.0001 in"),
  ]

  var text = "no design passes. Of the wires and coil counts that fit:"
  for (count, reason) in reasons {
    if count > 0 {
      text.add("\n  {count} {if count == 1 { "is" } else { "are" }} {reason}")
    }
  }

  text
}

// Explains the columns that need it, and each mark that's in the table.
fn legend(request: Request, designs: [Design]) -> Text {
  var text =
    "margin: what's left of the allowable stress or the rate tolerance, whichever is less\n"
  text.add("per thou: how far the rate moves for each 0.001 in of wire diameter\n")
  for each in Caution.all {
    if designs.any(found => each.applies_to(request, found)) {
      text.add("{each.mark}: {each.meaning}\n")
    }
  }

  text
}

fn columns(request: Request, designs: [Design]) -> List<Column> {
  springs = designs.map(found => found.spring)

  // Rates get four significant digits or more, however soft the spring is.
  places = request.rate.float.log10().floor().to_int() else panic("a rate is positive and finite")
  rate_places = max(3 - places, 1)

  [
    Column { title: "rank", cells: List.filled_by(designs.size, i => "{i + 1}") },
    length_column("wire", springs.map(each => each.wire_diameter.text())),
    length_column("mean", springs.map(each => each.mean_diameter.text())),
    length_column("outside", springs.map(each => each.outside_diameter().text())),
    Column { title: "index", cells: springs.map(each => each.index().to_fixed(2)) },
    Column {
      title: "active",
      unit: "coils",
      cells: springs.map(each => each.active_coils().text()),
    },
    Column { title: "total", unit: "coils", cells: springs.map(each => each.total_coils().text()) },
    length_column("solid", springs.map(each => each.solid_height().text())),
    Column {
      title: "rate",
      unit: "lbf/in",
      cells: designs.map(each => each.rate.to_fixed(rate_places)),
    },
    Column { title: "stress", unit: "psi", cells: designs.map(each => psi(each.stress)) },
    Column {
      title: "at solid",
      unit: "psi",
      cells: designs.map(each => psi(stress_at_solid(request, each))),
    },
    Column { title: "margin", cells: designs.map(each => percent(F64(each.margin))) },
    Column {
      title: "per thou",
      unit: "lbf/in",
      cells: designs.map(each => {
        share = percent(each.rate_per_thousandth / each.rate)
        "{each.rate_per_thousandth.to_fixed(rate_places + 1)} ({share})"
      }),
    },
    Column { title: "notes", cells: designs.map(each => marks(request, each)) },
  ]
}

fn marks(request: Request, found: Design) -> Text {
  Caution.all.filter(each => each.applies_to(request, found)).map(each => each.mark).join("")
}

// Lengths are never rounded. This only drops the last zeros that the whole column has, down to
// three places. Every cell has to come with the same number of places.
fn length_column(title: Str, take lengths: List<Text>) -> Column {
  var cells = lengths
  while not cells.is_empty() and cells.all(cell => has_spare_zero(cell)) {
    for edit cell in cells { cell.truncate(cell.size - 1) }
  }

  Column { title, unit: "in", cells }
}

fn has_spare_zero(length: Str) -> Bool {
  length.cut('.') is (_, some(fraction)) and fraction.size > 3 and fraction.ends_with("0")
}

// This rounds down, so that a stress just below the allowable stress isn't shown as reaching it.
fn psi(stress: F64) -> Text { stress.floor().to_fixed(0) }

fn percent(share: F64) -> Text { "{(100.0 * share).to_fixed(1)}%" }

fn format_columns(table_columns: [Column]) -> Text {
  var rows: List<List<Text>> = [
    table_columns.map(column => column.title),
    table_columns.map(column => column.unit),
  ]

  for i in 0..table_columns[0].cells.size {
    rows.push(table_columns.map(column => column.cells[i]))
  }

  unicode.format_table(rows, table_columns.map(_ => unicode.Align.right))
}
