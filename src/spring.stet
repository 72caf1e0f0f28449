// The mechanics of a round-wire compression spring with closed, ground ends, in inches and lbf.
import math { pi }
import extra/dual { Dual }
import ./units { Inches, Length, PreciseInches, precise }

// Each closed, ground end adds one coil that doesn't flex.
pub const end_quarter_turns = 8

pub const min_index = 4
pub const max_index = 12

pub type Coils = Decimal(2)

pub data Spring {
  wire_diameter: Length,
  mean_diameter: Inches,
  quarter_turns: Int,  // of the active coils
}

// This takes floats or dual numbers, so the rate and both of its slopes come from one formula.
pub fn rate_formula<T: Float>(wire: T, mean: T, quarter_turns: Int, shear_modulus: F64) -> T {
  active_coils = F64(quarter_turns) / 4.0
  shear_modulus * (wire * wire * wire * wire) / (8.0 * active_coils * (mean * mean * mean))
}

// Wahl's correction for the curvature of the wire and for direct shear.
pub fn wahl_factor(index: F64) -> F64 { (4.0 * index - 1.0) / (4.0 * index - 4.0) + 0.615 / index }

pub fn Spring.active_coils(self) -> Coils { Coils.units(25 * @quarter_turns) }

pub fn Spring.total_coils(self) -> Coils { Coils.units(25 * (@quarter_turns + end_quarter_turns)) }

pub fn Spring.solid_height(self) -> PreciseInches {
  PreciseInches.units(@total_coils().units * @wire_diameter.units)
}

// Returns how far the spring can be pressed before it's solid.
pub fn Spring.travel(self, free_length: Length) -> PreciseInches {
  precise(free_length) - @solid_height()
}

pub fn Spring.outside_diameter(self) -> Inches { @mean_diameter + @wire_diameter }

pub fn Spring.inside_diameter(self) -> Inches { @mean_diameter - @wire_diameter }

pub fn Spring.index(self) -> F64 { F64(@mean_diameter) / F64(@wire_diameter) }

pub fn Spring.rate(self, shear_modulus: F64) -> F64 {
  rate_formula(F64(@wire_diameter), F64(@mean_diameter), @quarter_turns, shear_modulus)
}

// Returns how far the rate moves for 0.001 in more wire diameter, at the same outside diameter.
// The mean diameter shrinks by as much as the wire grows.
pub fn Spring.rate_per_thousandth(self, shear_modulus: F64) -> F64 {
  [wire, mean] = Dual.variables([F64(@wire_diameter), F64(@mean_diameter)])
  [per_inch_of_wire, per_inch_of_mean] = rate_formula(wire, mean, @quarter_turns, shear_modulus).d
  (per_inch_of_wire - per_inch_of_mean) / 1000.0
}

// Returns the corrected shear stress when the spring is pressed down by `deflection`.
pub fn Spring.stress(self, shear_modulus: F64, deflection: F64) -> F64 {
  wire = F64(@wire_diameter)
  force = @rate(shear_modulus) * deflection
  wahl_factor(@index()) * (8.0 * force * F64(@mean_diameter) / (pi * (wire * wire * wire)))
}

pub fn Spring.stress_at_solid(self, shear_modulus: F64, free_length: Length) -> F64 {
  @stress(shear_modulus, F64(@travel(free_length)))
}
