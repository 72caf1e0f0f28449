import ../helpers { everyday, passing, sample }
import ../spring { Spring }
import ../units { Quantity }

// Returns the table's cells for one spring that passes.
fn cells(request: Request, candidate: Spring) -> List<Text> {
  columns(request, [passing(request, candidate)]).map(column => column.cells[0])
}

test "each figure is in its own column" {
  expect cells(Request { ..everyday, rate: Quantity(14.0) }, sample).join(" ")
    == "1 0.100 1.000 1.100 10.00 10.00 12.00 1.200 14.38 31430 33525 46.4% 0.618 (4.3%) F"
}

test "sizes that need every decimal place keep them" {
  odd = Spring { wire_diameter: 0.039371, mean_diameter: 0.3001, quarter_turns: 13 }
  loose = Request { ..everyday, tolerance: Quantity(1000.0), allowable_stress: Quantity(1e7) }
  expect cells(loose, odd)[1..8].join(" ") == "0.039371 0.3001 0.339471 7.62 3.25 5.25 0.20669775"
}

test "a bore or a rod adds the swelled and inside diameters, and the inside isn't rounded" {
  odd = Spring { wire_diameter: 0.039371, mean_diameter: 0.3001, quarter_turns: 13 }
  loose = Request { ..everyday, tolerance: Quantity(1000.0), allowable_stress: Quantity(1e7) }
  fitted = each(Request { ..loose, bore: 1 }, Request { ..loose, rod: 0.1 })
  expect cells(fitted, odd)[3..7].join(" ") == "0.339471 0.3934 0.260729 7.62"
}

test "every mark in the table is explained below it" {
  risky = Request { ..everyday, rate: Quantity(70.0), allowable_stress: Quantity(200_000.0) }
  found = passing(risky, Spring { ..sample, quarter_turns: 8 })
  expect marks(risky, found) == "FSC"
  expect legend(risky, [found]).lines()[2..].map(line => line.first_bytes(2)) == ["F:", "S:", "C:"]
}

test "a very soft spring's rate still has four digits" {
  soft = Request { ..everyday, rate: Quantity(0.0014), shear_modulus: Quantity(1100.0) }
  expect cells(soft, sample)[8] == "0.001375"
}

test "lengths line up without being rounded" {
  expect length_column("", ["0.062500", "10.100000"]).cells == ["0.0625", "10.1000"]
  expect length_column("", ["100.000000"]).cells == ["100.000"]
  expect length_column("", ["0.03515625"]).cells == ["0.03515625"]
}

expect psi(99_999.9) == "99999"
