import ./design { Design, Verdict, judge }
import ./request { Request }
import ./spring { Spring }
import ./trial { Trial }
import ./units { Quantity }

// A music-wire spring of an everyday size.
pub const everyday = Request {
  rate: Quantity(20.0),
  tolerance: Quantity(5.0),
  free_length: 2,
  max_solid_height: 0.9,
  deflection: 0.75,
  shear_modulus: Quantity(11.5e6),
  allowable_stress: Quantity(100_000.0),
}

// Whether two floats differ by no more than rounding.
pub fn is_close(a: F64, b: F64) -> Bool { (a - b).abs() <= 1e-12 * b.abs() }

pub fn verdict(request: Request, candidate: Spring) -> Verdict {
  judge(Trial(request, candidate.wire_diameter), candidate)
}

pub fn passing(request: Request, candidate: Spring) -> Design {
  :passed(found) = verdict(request, candidate) else panic("this spring should pass")
  found
}
