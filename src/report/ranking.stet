// Lays out the best designs as a table.
import unicode
import ../caution { Caution }
import ../design { Design }
import ../request { Request }
import ../width { swelled_diameter }
import ./wording { how_many_pass, is_same_number, rate_places, target_rate, without_spare_zeros }

data Column { title: Text, unit: Text = "", cells: List<Text> }

// What a spring is ordered by. Each is named as its column is titled.
type Dimension = wire | mean | outside | swelled | inside | active | total | solid

// Returns a table of the first `top` designs, under a line that says how many there are.
pub fn text(request: Request, designs: [Design], top: Int) -> Text {
  require top >= 1

  claim before format_columns(shown_columns) {
    shows_dimensions(request, shown_columns, designs[..min(top, designs.size)])
  }

  shown = designs[..min(top, designs.size)]
  extent = if shown.size < designs.size { "the best {shown.size}" } else { "the best first" }
  "{how_many_pass(designs.size)} for {target_rate(request)}. Showing {extent}.\n\n"
    + format_columns(columns(request, shown))
    + "\n"
    + legend(request, shown)
}

// Explains the columns that need it, and each mark that's in the table.
fn legend(request: Request, designs: [Design]) -> Text {
  var lines =
    "margin: what's left of the allowable stress or the rate tolerance, whichever is less\n"
  lines.add("per thou: how far the rate moves for each 0.001 in of wire diameter\n")
  if request.has_bore_or_rod() {
    lines.add("swelled: the outside diameter when it's pressed solid\n")
  }

  for each in Caution.all {
    if designs.any(found => each.applies_to(request, found.spring)) {
      lines.add("{each.legend_line()}\n")
    }
  }

  lines
}

fn columns(request: Request, designs: [Design]) -> List<Column> {
  claim shows_dimensions(request, result, designs) and has_rows(result, designs.size)

  ranks = Column { title: "rank", cells: List.filled_by(designs.size, i => "{i + 1}") }
  [ranks].list() + dimension_columns(request, designs) + figure_columns(request, designs)
}

fn dimension_columns(request: Request, designs: [Design]) -> List<Column> {
  claim shows_dimensions(request, result, designs) and has_rows(result, designs.size)

  var made: List<Column> = [
    dimension_column(request, :wire, designs),
    dimension_column(request, :mean, designs),
    dimension_column(request, :outside, designs),
  ]

  if request.has_bore_or_rod() {
    made.push(dimension_column(request, :swelled, designs))
    made.push(dimension_column(request, :inside, designs))
  }

  made.push(Column { title: "index", cells: designs.map(each => each.spring.index().to_fixed(2)) })
  made.push(dimension_column(request, :active, designs))
  made.push(dimension_column(request, :total, designs))
  made.push(dimension_column(request, :solid, designs))
  made
}

fn dimension_column(request: Request, dimension: Dimension, designs: [Design]) -> Column {
  claim shows(request, result, dimension, designs) and result.cells.size == designs.size

  match dimension {
    :wire => length_column("wire", designs.map(each => each.spring.wire_diameter.text()))
    :mean => length_column("mean", designs.map(each => each.spring.mean_diameter.text()))
    :outside => length_column("outside", designs.map(each => each.spring.outside_diameter().text()))
    :swelled =>
      length_column("swelled", designs.map(each => swelled_diameter(request, each.spring).text()))
    :inside => length_column("inside", designs.map(each => each.spring.inside_diameter().text()))
    :active => coils_column("active", designs.map(each => each.spring.active_coils().text()))
    :total => coils_column("total", designs.map(each => each.spring.total_coils().text()))
    :solid => length_column("solid", designs.map(each => each.spring.solid_height().text()))
  }
}

fn figure_columns(request: Request, designs: [Design]) -> List<Column> {
  claim has_rows(result, designs.size)

  places = rate_places(request)
  [
    Column {
      title: "rate",
      unit: "lbf/in",
      cells: designs.map(each => each.rate.to_fixed(places)),
    },
    Column { title: "stress", unit: "psi", cells: designs.map(each => psi(each.stress)) },
    Column {
      title: "at solid",
      unit: "psi",
      cells: designs.map(each => {
        psi(each.spring.stress_at_solid(request.shear_modulus.float, request.free_length))
      }),
    },
    Column { title: "margin", cells: designs.map(each => percent(F64(each.margin))) },
    Column {
      title: "per thou",
      unit: "lbf/in",
      cells: designs.map(each => {
        share = percent(each.rate_per_thousandth / each.rate)
        "{each.rate_per_thousandth.to_fixed(places + 1)} ({share})"
      }),
    },
    Column { title: "notes", cells: designs.map(each => marks(request, each)) },
  ]
}

fn marks(request: Request, found: Design) -> Text {
  Caution.all.filter(each => each.applies_to(request, found.spring)).map(each => each.mark).join("")
}

fn coils_column(title: Str, take cells: List<Text>) -> Column {
  Column { title, unit: "coils", cells }
}

fn length_column(title: Str, lengths: [Text]) -> Column {
  claim result.title == title and result.cells.size == lengths.size
  claim every i in 0..lengths.size { is_same_number(result.cells[i], lengths[i]) }

  Column { title, unit: "in", cells: without_spare_zeros(lengths) }
}

// This rounds down, so that a stress just below the allowable stress isn't shown as reaching it.
fn psi(stress: F64) -> Text { stress.floor().to_fixed(0) }

fn percent(share: F64) -> Text { "{(100.0 * share).to_fixed(1)}%" }

fn format_columns(table_columns: [Column]) -> Text {
  proved require table_columns.size > 0 and has_rows(table_columns, table_columns[0].cells.size)

  // Each cell goes in its own row, under its own title, and none is left out.
  claim before unicode.format_table(laid_out, _) {
    every at, column in table_columns {
      laid_out.size == 2 + column.cells.size
        and laid_out[0].get(at) == column.title
        and every row in 2..laid_out.size { laid_out[row].get(at) == column.cells.get(row - 2) }
    }
  }

  var rows: List<List<Text>> = [
    table_columns.map(column => column.title),
    table_columns.map(column => column.unit),
  ]

  for i in 0..table_columns[0].cells.size {
    rows.push(table_columns.map(column => column.cells[i]))
  }

  unicode.format_table(rows, table_columns.map(_ => unicode.Align.right))
}

spec fn has_rows(shown: [Column], count: Int) -> Bool {
  every column in shown { column.cells.size == count }
}

spec fn shows_dimensions(request: Request, shown: [Column], designs: [Design]) -> Bool {
  every dimension: Dimension {
    if request.bore is not none or request.rod is not none or dimension is not :swelled | :inside {
      any column in shown { shows(request, column, dimension, designs) }
    }
  }
}

spec fn shows(request: Request, column: Column, dimension: Dimension, designs: [Design]) -> Bool {
  opaque

  column.title == dimension.name
    and column.cells.size == designs.size
    and every row in 0..designs.size {
      is_same_number(column.cells[row], in_full(request, dimension, designs[row]))
    }
}

// Writes out a dimension by the spec's rules, with none of the spring's own methods. The swelled
// diameter has its own claim.
spec fn in_full(request: Request, dimension: Dimension, found: Design) -> List<u8> {
  spring = found.spring
  wire = spring.wire_diameter.units
  mean = spring.mean_diameter.units
  active_hundredths = spring.quarter_turns * 100 / 4
  total_hundredths = active_hundredths + 2 * 100
  match dimension {
    :wire => fixed_point_text(wire, 6)
    :mean => fixed_point_text(mean, 6)
    :outside => fixed_point_text(mean + wire, 6)
    :swelled => fixed_point_text(swelled_diameter(request, spring).units, 6)
    :inside => fixed_point_text(mean - wire, 6)
    :active => fixed_point_text(active_hundredths, 2)
    :total => fixed_point_text(total_hundredths, 2)
    :solid => fixed_point_text(total_hundredths * wire, 8)
  }
}
