import math { pi }
import ./helpers { everyday }

fn swelled(free_length: Length, wire: Length, mean: Inches, quarter_turns: Int) -> Inches {
  request = Request { ..everyday, free_length, deflection: 0.000001 }
  swelled_diameter(request, Spring { wire_diameter: wire, mean_diameter: mean, quarter_turns })
}

test swelled {
  2, 0.09, 0.8385, 32                         => 0.9312
  2, 0.124, 1.488, 21                         => 1.6153

  // With no gap between its coils a spring doesn't swell, and the least gap takes a whole step.
  1.2, 0.1, 1, 40                             => 1.1
  1.200001, 0.1, 1, 40                        => 1.1001

  // It's the sum that's rounded, and not just the root.
  0.472452, 0.039371, 0.3, 40                 => 0.3394

  // These have the longest pitch, the most coils and the thickest wire.
  1_000_000, 0.00001, 0.0001, 1               => 1_273_239.5448
  1_000_000, 0.00001, 0.0001, 399_999_999_991 => 0.0002
  1_000_000, 400_000, 4_800_000, 1            => 5_205_063.3886
}

test "the swelled diameter is the formula's, rounded up" (
  size: u16,
  turns: u16,
  index: u8,
  gap: u32,
) {
  wire = Length.units(Int(size) + 25)
  mean = Inches.units((wire.units * (4 + Int(index % 8))).round_up(100))
  quarter_turns = Int(turns) + 1
  free_length = Length.units(wire.units * (quarter_turns + 8) / 4 + Int(gap) + 1)

  d = F64(wire)
  pitch = (F64(free_length) - 2.0 * d) / (F64(quarter_turns) / 4.0)
  formula = d + (F64(mean).powi(2) + (pitch * pitch - d * d) / (pi * pi)).sqrt()
  actual = swelled(free_length, wire, mean, quarter_turns)
  expect actual.units % 100 == 0 and actual > mean + wire
  expect -1e-10 < F64(actual) - formula < 0.0001 + 1e-10
}

test "a square root is exact where a float's isn't" (seed: u64) {
  root = Int(seed >> 2) + 1
  square = i128(root) * root
  expect square_root(square) == root and square_root(square - 1) == root - 1
}

test "the widest spring in a bore fits it, and one step more doesn't" (
  bore: Length,
  free_length: Length,
  share: u8,
  turns: u32,
) {
  wire = Length.units(max(bore.units / (5 + Int(share % 8)), 1))
  request = Request { ..everyday, free_length: max(free_length, 1), clearance: 0 }

  // The search never tries coils that are longer than the longest pocket.
  quarter_turns = Int(turns) % (4_000_000_000_000 / wire.units) + 1
  steps = most_steps_in_bore(request, bore, wire, quarter_turns)
  for tried in steps..=steps + 1 {
    mean = diameter_step * tried
    if mean < wire * 4 { continue }
    spring = Spring { wire_diameter: wire, mean_diameter: mean, quarter_turns }
    expect (swelled_diameter(request, spring) <= bore) == (tried == steps)
  }
}
