import ./design { Design, Verdict, judge }
import ./request { Request }
import ./spring { Spring }
import ./trial { Trial }
import ./units { Quantity }

// A music-wire spring of an everyday size.
pub const everyday = Request {
  rate: Quantity(20.0),
  tolerance: Quantity(5.0),
  free_length: 2,
  max_solid_height: 0.9,
  deflection: 0.75,
  shear_modulus: Quantity(11.5e6),
  allowable_stress: Quantity(100_000.0),
}

// Its figures are easy to work out by hand. For the everyday request, its rate is 14.375 lbf/in,
// its stress is 31,430.5 psi, and it goes solid after 0.8 in.
pub const sample = Spring { wire_diameter: 0.1, mean_diameter: 1, quarter_turns: 40 }

// Whether two floats differ by no more than rounding.
pub fn is_close(a: F64, b: F64) -> Bool { (a - b).abs() <= 1e-12 * b.abs() }

pub fn verdict(request: Request, candidate: Spring) -> Verdict {
  judge(Trial(request, candidate.wire_diameter), candidate)
}

pub fn passing(request: Request, candidate: Spring) -> Design {
  :passed(found) = verdict(request, candidate) else panic("this spring should pass")
  found
}
