import ./helpers { everyday, passing, sample }
import ./units { Quantity }

// A thousandth more or less wire raises the sample's rate by 4.37% or lowers it by 4.23%.
const on_target = Request { ..everyday, rate: Quantity(14.375), max_solid_height: 1.2 }

fn cautions(asked: Request, candidate: Spring) -> List<Caution> {
  Caution.all.filter(each => each.applies_to(asked, passing(asked, candidate).spring))
}

test "a design is fragile if a thousandth takes more of the tolerance than is left" {
  expect cautions(Request { ..on_target, tolerance: Quantity(4.4) }, sample) == []
  expect cautions(Request { ..on_target, tolerance: Quantity(4.35) }, sample) == [:fragile]

  // The rate is already more than 1% above or below these targets.
  expect cautions(Request { ..on_target, rate: Quantity(each(14.2, 14.6)) }, sample) == [:fragile]
}

test "the stress at solid height is that of the whole travel" {
  expect cautions(Request { ..on_target, allowable_stress: Quantity(33_526.0) }, sample) == []
  expect cautions(Request { ..on_target, allowable_stress: Quantity(33_525.0) }, sample)
    == [:solid_overstress]
}

test "three active coils are enough" {
  stiff = Request {
    ..on_target,
    rate: Quantity(50.0),
    tolerance: Quantity(20.0),
    allowable_stress: Quantity(1e6),
  }

  expect cautions(stiff, Spring { ..sample, quarter_turns: 12 }) == []
  expect cautions(stiff, Spring { ..sample, quarter_turns: 11 }) == [:few_coils]
}

test "a design isn't fragile if a thousandth puts it exactly on the tolerance" {
  // Thicker wire makes this the sample, which is 5% over 10 lbf/in at this modulus.
  thinner = Spring { ..sample, wire_diameter: 0.099, mean_diameter: 1.001 }
  over = Request { ..on_target, rate: Quantity(10.0), shear_modulus: Quantity(8.4e6) }
  expect cautions(over, thinner) == []
  expect cautions(Request { ..over, tolerance: Quantity(4.99999999999999) }, thinner) == [:fragile]

  // Thinner wire makes this the sample, which is 5% under at this modulus.
  thicker = Spring { ..sample, wire_diameter: 0.101, mean_diameter: 0.999 }
  under = Request { ..over, shear_modulus: Quantity(7.6e6) }
  expect cautions(under, thicker) == []
  expect cautions(Request { ..under, tolerance: Quantity(4.99999999999999) }, thicker) == [:fragile]
}

test "wire that a thousandth would take all of is fragile" {
  // Its rate is 0.216 lbf/in, and with thicker wire it's 140.
  thin = Spring { wire_diameter: 0.0005, mean_diameter: 0.002, quarter_turns: 208 }
  loose = Request {
    ..everyday,
    rate: Quantity(100.0),
    tolerance: Quantity(99.9),
    deflection: 0.001,
  }

  expect cautions(loose, thin).has(:fragile)
}

test "a stress at solid that's very near the allowable stress is marked on the right side" {
  // With 0.0001 in of travel, the stress is 4.190735332376545 psi.
  short = Request { ..on_target, free_length: 1.2001, deflection: 0.00001 }
  expect cautions(Request { ..short, allowable_stress: Quantity(4.1907353323765) }, sample)
    == [:solid_overstress]
  expect cautions(Request { ..short, allowable_stress: Quantity(4.1907353323766) }, sample) == []
}
