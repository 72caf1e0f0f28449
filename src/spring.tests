import ./helpers { is_close, sample }

const steel = 11.5e6

// These figures were worked out by hand.
expect sample.active_coils() == 10 and sample.total_coils() == 12
expect sample.solid_height() == 1.2
expect sample.outside_diameter() == 1.1
expect is_close(sample.index(), 10.0)
expect is_close(sample.rate(steel), 14.375)
expect is_close(sample.rate_per_thousandth(steel), 0.618125)
expect sample.stress(steel, 2.0).round() == 83_815.0
expect sample.stress_at_solid(steel, 2).round() == 33_526.0

test "the Wahl factor matches the handbook's table" {
  expect [4.0, 6.0, 8.0, 12.0].map(index => wahl_factor(index).to_fixed(2))
    == ["1.40", "1.25", "1.18", "1.12"]
}

test "a solid height is exact" {
  expect Spring { ..sample, wire_diameter: 0.035, quarter_turns: 32 }.solid_height() == 0.35
  expect Spring { ..sample, wire_diameter: 0.015625, quarter_turns: 1 }.solid_height() == 0.03515625
}

test "the sensitivity is the rate times (4/d + 3/D) thousandths" (
  wire: Length,
  turns: u16,
  index: u8,
) {
  mean = wire * (4 + Int(index % 9))
  spring = Spring { wire_diameter: wire, mean_diameter: mean, quarter_turns: Int(turns) + 1 }
  share = (4.0 / F64(wire) + 3.0 / F64(mean)) * 0.001
  expect is_close(spring.rate_per_thousandth(steel), spring.rate(steel) * share)
}

test "the sensitivity is what half a thousandth either way does, at the same outside diameter" {
  thick = Spring { ..sample, wire_diameter: 0.1005, mean_diameter: 0.9995 }
  thin = Spring { ..sample, wire_diameter: 0.0995, mean_diameter: 1.0005 }
  expect (thick.rate(steel) - thin.rate(steel) - sample.rate_per_thousandth(steel)).abs() < 1e-4
}
