import math { pi }
import ./helpers { everyday, is_close }
import ./units { Clearance, Positive, Quantity }

fn springs(request: Request, wires: [Length]) -> List<Spring> {
  ranked_designs(request, Set.of(wires)).map(found => found.spring)
}

expect springs(everyday, []) == []
expect springs(everyday, [0.5, 1_000_000]) == []

test "a spring that fills its pocket exactly is offered" {
  // In floats, 10 times 0.035 is more than 0.35.
  exact = Request { ..everyday, rate: Quantity(5.0), max_solid_height: 0.35 }
  expect springs(exact, [0.035]).map(found => found.total_coils()).max() == 10
  short = Request { ..exact, max_solid_height: 0.349999 }
  expect springs(short, [0.035]).map(found => found.total_coils()).max() == 9.75
}

test "the coils don't close up before the working deflection" {
  exact = Request { ..everyday, rate: Quantity(5.0), free_length: 1.1 }
  expect springs(exact, [0.035]).map(found => found.total_coils()).max() == 10
  short = Request { ..exact, free_length: 1.099999 }
  expect springs(short, [0.035]).map(found => found.total_coils()).max() == 9.75
}

test "a rate that's exactly on the tolerance is offered" {
  // These coils give 31.25 lbf/in at an index of 12, which is a little more in floats.
  edge = Request {
    ..everyday,
    rate: Quantity(25.0),
    tolerance: Quantity(25.0),
    max_solid_height: 0.23625,
    deflection: 0.01,
    shear_modulus: Quantity(12e6),
  }

  expect springs(edge, [0.063])
    == [Spring { wire_diameter: 0.063, mean_diameter: 0.756, quarter_turns: 7 }]
  expect springs(Request { ..edge, tolerance: Quantity(24.9999999999999) }, [0.063]) == []
}

// Returns the designs that have the same margin as the one at this rank, as "wire x coils".
fn tied_with(rank: Int, request: Request, wires: [Length]) -> List<Text> {
  designs = ranked_designs(request, Set.of(wires))
  designs
    .filter(found => found.margin == designs[rank - 1].margin)
    .map(found => "{found.spring.wire_diameter} x {found.spring.active_coils()}")
}

test "of two designs with the same rate, the one with thinner wire comes first" {
  // Both give 2875/1944 lbf/in at an index of 12, but not in floats.
  request = Request {
    ..everyday,
    rate: Quantity(1.43),
    max_solid_height: 0.5,
    deflection: 0.493,
    allowable_stress: Quantity(130_000.0),
  }

  expect tied_with(48, request, [0.028, 0.020]) == ["0.020000 x 11.25", "0.028000 x 15.75"]
}

test "a rod can rescue an overstressed spring, but a bore or rod that it clears can't" {
  weak = Request { ..everyday, allowable_stress: Quantity(33_000.0), clearance: 0 }
  expect springs(Request { ..weak, rod: 1.364 }, [0.124])
    == [Spring { wire_diameter: 0.124, mean_diameter: 1.488, quarter_turns: 21 }]
  expect springs(Request { ..weak, bore: 2, rod: 1 }, [0.124]) == []
}

test "the order of the stock doesn't matter" {
  expect springs(everyday, [0.08, 0.063, 0.072]).size > 50
  expect springs(everyday, [0.08, 0.063, 0.072]) == springs(everyday, [0.063, 0.072, 0.08])
}

test "each coil count that fits is refused for one reason" {
  // Up to 7 active coils fit. At an index of 12 the rate is 83.2 lbf/in divided by the coils, which
  // is over 21 up to 3.75 of them.
  weak = Request { ..everyday, allowable_stress: Quantity(1000.0) }
  expect count_refusals(weak, Set.of([0.1])) == Refusals { too_stiff: 15, overstressed: 13 }
  expect count_refusals(Request { ..weak, rate: Quantity(1e5) }, Set.of([0.1]))
    == Refusals { too_soft: 28 }
  expect count_refusals(Request { ..weak, max_solid_height: 0.000003 }, Set.of([0.000001]))
    == Refusals { too_thin: 4 }
}

const longest = Request { ..everyday, free_length: 1_000_000, max_solid_height: 999_999 }

test "the longest pocket and the thinnest wire don't hold up the search" {
  // 400 billion coil counts of the thinner wire fit, and all of them are too soft.
  expect springs(longest, [0.00001, 0.08])
    == springs(Request { ..longest, max_solid_height: 10 }, [0.08])
  expect count_refusals(longest, Set.of([0.00001])) == Refusals { too_soft: 399_999_599_992 }
}

// At most a few hundred coil counts can give these rates, though up to 4e12 may fit.
test "a search of any pocket is quick, and accounts for every coil count" (
  wire: Length,
  pocket: Length,
  turns: u8,
) {
  roomy = Request { ..longest, max_solid_height: pocket, deflection: 0.000001 }
  softest = Spring {
    wire_diameter: wire,
    mean_diameter: wire * 12,
    quarter_turns: Int(turns % 8) + 1,
  }

  request = each(
    Request { ..roomy, rate: Quantity(softest.rate(roomy.shear_modulus.float)) },
    Request { ..roomy, rate: Quantity(1e-15), shear_modulus: Quantity(1e15) },
  )

  Refusals { too_stiff, too_soft, overstressed, too_thin, would_pass } =
    count_refusals(request, Set.of([wire]))
  fitting = max(4 * min(pocket.units, 999_999_999_999) / wire.units - 8, 0)
  expect springs(request, [wire]).size == would_pass
  expect would_pass + too_stiff + too_soft + overstressed + too_thin == fitting
}

fn refusals_one_by_one(request: Request, wire: Length) -> Refusals {
  trial = Trial(request, wire)
  verdicts = List.filled_by(
    most_quarter_turns(request, wire),
    i => tune(trial, i + 1).map(candidate => judge(trial, candidate)),
  )

  Refusals {
    too_stiff: verdicts.count(verdict => verdict is some(:too_stiff)),
    too_soft: verdicts.count(verdict => verdict is some(:too_soft)),
    overstressed: verdicts.count(verdict => verdict is some(:overstressed)),
    too_thin: verdicts.count(verdict => verdict is none),
    would_pass: verdicts.count(verdict => verdict is some(:passed(_))),
  }
}

test "the refusals are those of trying each coil count" (
  size: u16,
  pocket: u8,
  rate: u8,
  tolerance: u8,
) {
  wire = Length.units(Int(size) + 1)
  request = Request {
    ..longest,
    rate: Quantity(F64(wire) * 1.05.powi(Int(rate))),
    tolerance: Quantity(0.013 + F64(tolerance) / 2.0),
    max_solid_height: wire * (Int(pocket % 64) + 1),
    deflection: wire * 20,
  }

  expect count_refusals(request, Set.of([wire])) == refusals_one_by_one(request, wire)
}

// The whole numbers are at their longest here, and the floats at their least exact.
test "a spring of any size is found again from its own rate" (
  size: Length,
  shear_modulus: Positive,
  tolerance: Positive,
  turns: u8,
  index: u8,
) {
  wire = Length.units(max(size.units / 20, 25))
  steps = min((wire.units * (4 + Int(index % 9))).ceil_div(100), wire.units * 12 / 100)
  wanted = Spring {
    wire_diameter: wire,
    mean_diameter: Inches.units(100 * steps),
    quarter_turns: Int(turns % 16) + 1,
  }

  rate = Positive.of(wanted.rate(shear_modulus)) else return
  request = Request {
    rate: Quantity(rate),
    tolerance: Quantity(max(tolerance, 1e-12)),
    free_length: 1_000_000,
    max_solid_height: wire * 6,
    deflection: 0.000001,
    shear_modulus: Quantity(shear_modulus),
    allowable_stress: Quantity(1e15),
  }

  expect springs(request, [wire]).has(wanted)
}

test "the ends of every range give an answer" {
  request = Request {
    rate: Quantity(each(1e-15, 1.0000000000000003e-15, 1e15)),
    tolerance: Quantity(each(1.0000000000000003e-15, 1e15)),
    free_length: 1_000_000,
    max_solid_height: 1_000_000,
    deflection: 0.000001,
    shear_modulus: Quantity(each(1.0000000000000003e-15, 1e15)),
    allowable_stress: Quantity(each(1.0000000000000003e-15, 1e15)),
  }

  // One quarter turn of the thicker wire fits, and 31 of the thinner.
  stock: Set<Length> = Set.of([100_000, 400_000])
  Refusals { too_stiff, too_soft, overstressed, too_thin, would_pass } =
    count_refusals(request, stock)
  expect ranked_designs(request, stock).size == would_pass
  expect would_pass + too_stiff + too_soft + overstressed + too_thin == 32
}

// A plain model, written from the spec. It counts lengths in ten-thousandths of an inch, tries
// every mean diameter, and has its stress in terms of the index. It divides whole numbers first, so
// that springs with the same rate get the same float, and tie.
data ModelDesign { wire: Int, quarter_turns: Int, mean: Int, rate: F64, stress: F64, margin: F64 }

// This works in millionths of an inch, which floats hold exactly, and twentieths of those.
fn model_clears(request: Request, wire: Int, quarter_turns: Int, mean: Int) -> Bool {
  given = request.clearance.map(clearance => 20 * clearance.units)
  if request.rod is some(rod) and 2000 * (mean - wire) < 20 * rod.units + (given else rod.units) {
    return false
  }

  bore = request.bore else return true
  d = F64(100 * wire)
  pitch = (F64(request.free_length.units) - 2.0 * d) / (F64(quarter_turns) / 4.0)
  swelled = d + (F64(100 * mean).powi(2) + (pitch * pitch - d * d) / (pi * pi)).sqrt()
  2000.0 * (swelled / 100.0).ceil() + F64(given else bore.units) <= F64(20 * bore.units)
}

fn model_design(request: Request, wire: Int, quarter_turns: Int) -> ModelDesign? {
  var mean = 0, rate = F64.infinity()
  for other in 4 * wire..=12 * wire {
    if not model_clears(request, wire, quarter_turns, other) { continue }
    shape = F64(wire.pow(4)) / F64(quarter_turns * other * other * other)
    other_rate = request.shear_modulus.float * shape / 20_000.0
    if (other_rate - request.rate.float).abs() < (rate - request.rate.float).abs() {
      mean = other
      rate = other_rate
    }
  }

  if mean == 0 { return none }
  index = F64(mean) / F64(wire)
  wahl = 1.0 + 0.75 / (index - 1.0) + 0.615 / index
  coils_by_wire = F64(quarter_turns * wire) / 40_000.0
  stress = wahl * request.shear_modulus.float * F64(request.deflection)
    / (pi * coils_by_wire * index * index)
  stress_left = 1.0 - stress / request.allowable_stress.float
  tolerance_left = 1.0 - (rate / request.rate.float - 1.0).abs() / (request.tolerance.float / 100.0)
  if stress_left <= 0.0 or tolerance_left < 0.0 { return none }
  ModelDesign { wire, quarter_turns, mean, rate, stress, margin: min(stress_left, tolerance_left) }
}

fn model_designs(request: Request, wires: [Int]) -> List<ModelDesign> {
  var designs = List<ModelDesign>()
  for wire in wires.sorted() {
    var quarter_turns = 1
    loop {
      solid = Inches.units(25 * wire * (quarter_turns + 8))
      if solid > request.max_solid_height or request.free_length - request.deflection < solid {
        break
      }

      if model_design(request, wire, quarter_turns) is some(found) { designs.push(found) }
      quarter_turns += 1
    }
  }

  designs.sorted_by(found => -found.margin)
}

// Returns how many designs there are.
fn expect_same_as_model(request: Request, wires: [Int]) -> Int {
  expected = model_designs(request, wires)
  actual = ranked_designs(request, Set.of(wires.map(wire => Length.units(100 * wire))))
  expect actual.size == expected.size
  for i, found in actual {
    expect found.spring == Spring {
      wire_diameter: Inches.units(100 * expected[i].wire),
      mean_diameter: Inches.units(100 * expected[i].mean),
      quarter_turns: expected[i].quarter_turns,
    }

    expect is_close(found.rate, expected[i].rate) and is_close(found.stress, expected[i].stress)
    expect (F64(found.margin) - expected[i].margin).abs() < 1e-9
  }

  actual.size
}

test "an everyday request matches the model" {
  expect expect_same_as_model(everyday, [410, 510, 625, 720, 800, 915, 1055, 1250]) > 100
}

test "of two designs with the same wire and rate, the one with fewer coils comes first" {
  // Their mean diameters are 0.3114 and 0.2076 in, and 1.5 cubed is 13.5 / 4.
  request = Request {
    ..everyday,
    rate: Quantity(3.1 + 22.0 / 3.0),
    tolerance: Quantity(0.013),
    free_length: 1,
    max_solid_height: 0.475,
    deflection: 0.1,
    allowable_stress: Quantity(40_000.0),
  }

  coils = springs(request, [0.0306]).map(found => found.active_coils())
  at = coils.find(4) else panic("four coils should pass")
  expect tied_with(at + 1, request, [0.0306]) == ["0.030600 x 4.00", "0.030600 x 13.50"]
  _ = expect_same_as_model(request, [306, 560])
}

test "generated requests match the model" (
  wires: [u8; 2],
  rate: u8,
  tolerance: u8,
  pocket: u8,
  travel: u8,
  stress: u8,
) {
  request = Request {
    ..everyday,
    rate: Quantity(3.1 + F64(rate) / 3.0),
    tolerance: Quantity(0.013 + F64(tolerance) / 10.0),
    free_length: 1,
    max_solid_height: Inches.units(200_000 + 2500 * Int(pocket)),
    deflection: Inches.units(100_000 + 2500 * Int(travel)),
    allowable_stress: Quantity(40_000.0 + 500.0 * F64(stress)),
  }

  _ = expect_same_as_model(request, [300 + Int(wires[0]), 560 + Int(wires[1])])
}

test "an everyday request with a bore and a rod matches the model" {
  fitted = each(
    Request { ..everyday, bore: 0.875 },
    Request { ..everyday, rod: 0.625 },
    Request { ..everyday, bore: 0.8, rod: 0.591, clearance: 0.02 },
  )

  expect expect_same_as_model(fitted, [630, 710, 800, 900]) >= 8
}

test "generated bores and rods match the model" (
  wire: u8,
  rate: u8,
  tolerance: u8,
  stress: u8,
  bore: u16?,
  rod: u16?,
  clearance: u8?,
) {
  // The bore and the rod are scaled to the wire, so that they often get in a spring's way.
  size = 400 + Int(wire)
  request = Request {
    ..everyday,
    rate: Quantity(8.1 + F64(rate) / 10.0),
    tolerance: Quantity(2.013 + F64(tolerance) / 10.0),
    free_length: 1,
    max_solid_height: 0.5,
    deflection: 0.25,
    allowable_stress: Quantity(50_000.0 + 500.0 * F64(stress)),
    bore: bore.map(part => Length.units(size * (1400 - Int(part % 800)))),
    rod: rod.map(part => Length.units(size * (400 + Int(part % 500)))),
    clearance: clearance.map(part => Clearance.units(100 * Int(part))),
  }

  _ = expect_same_as_model(request, [size, size + 60])
}
