// Decides whether a tuned spring passes, and how well.
import math { pi }
import ./request { Request }
import ./spring { Spring }
import ./textbook { is_allowed_in_steps, is_below_allowable, is_on_rate, margin_units }
import ./trial { Trial }
import ./units { Share }

// A spring that passed, with the figures that are reported for it.
pub type Design {
  pub readonly spring: Spring,
  pub readonly rate: F64,
  pub readonly rate_per_thousandth: F64,
  pub readonly stress: F64,    // at the working deflection
  pub readonly margin: Share,  // the lesser of what's left of the stress and the tolerance
}
  claim is_allowed_in_steps(@spring)

pub type Verdict = passed(Design) | too_stiff | too_soft | overstressed

pub fn judge(trial: Trial, candidate: Spring) -> Verdict {
  proved require trial.covers(candidate)

  claim (result is :passed(_)) == meets_rate_and_stress(trial.request, candidate)
  claim if result is :passed(design) {
    design.spring == candidate and has_true_figures(trial.request, design)
  }

  match trial.rate_fit_in_steps(candidate) {
    :too_stiff => return :too_stiff
    :too_soft => return :too_soft
    :on_rate => {}
  }

  request = trial.request
  rate = candidate.rate(request.shear_modulus.float)
  prove rate == float_rate(request, candidate)
  stress = candidate.stress(request.shear_modulus.float, F64(request.deflection))

  // Both the figure that's reported and the exact stress have to be below the allowable stress.
  if not (stress < request.allowable_stress.float) { return :overstressed }
  stress_left = trial.stress_left_in_steps(candidate) else return :overstressed

  :passed(Design {
    spring: candidate,
    rate,
    rate_per_thousandth: candidate.rate_per_thousandth(request.shear_modulus.float),
    stress,
    margin: min(stress_left, trial.tolerance_left_in_steps(candidate)),
  })
}

// The claims use the exact formulas of textbook.stet, and those below for the floats that are
// reported. They share no code with what they check, on purpose.

pub spec fn meets_rate_and_stress(request: Request, candidate: Spring) -> Bool {
  opaque

  claim if result { is_on_rate(request, candidate) }

  is_on_rate(request, candidate)
    and is_below_allowable(request, candidate)
    and float_stress(request, candidate) < request.allowable_stress.float
}

pub spec fn has_true_figures(request: Request, design: Design) -> Bool {
  opaque

  design.rate == float_rate(request, design.spring)
    and design.stress == float_stress(request, design.spring)
    and design.margin.units == margin_units(request, design.spring)
    and 0 <= design.margin <= 1
}

// k = G d^4 / (8 n D^3)
spec fn float_rate(request: Request, candidate: Spring) -> F64 {
  wire = F64(candidate.wire_diameter)
  mean = F64(candidate.mean_diameter)
  coils = F64(candidate.quarter_turns) / 4.0
  request.shear_modulus.float * (wire * wire * wire * wire) / (8.0 * coils * (mean * mean * mean))
}

// stress = K 8 F D / (pi d^3), where K = (4C - 1) / (4C - 4) + 0.615 / C and C = D / d
spec fn float_stress(request: Request, candidate: Spring) -> F64 {
  wire = F64(candidate.wire_diameter)
  mean = F64(candidate.mean_diameter)
  index = mean / wire
  correction = (4.0 * index - 1.0) / (4.0 * index - 4.0) + 0.615 / index
  force = float_rate(request, candidate) * F64(request.deflection)
  correction * (8.0 * force * mean / (pi * (wire * wire * wire)))
}
