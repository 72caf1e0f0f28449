import ./helpers { everyday, is_close, passing, sample, verdict }
import ./units { Quantity }

const on_target = Request { ..everyday, rate: Quantity(14.375) }

fn margin(asked: Request) -> F64 { F64(passing(asked, sample).margin) }

test "a spring that passes has its figures" {
  :passed(design) = verdict(on_target, sample) else panic("the sample should pass")
  expect design.spring == sample
  expect is_close(design.rate, 14.375) and is_close(design.rate_per_thousandth, 0.618125)
  expect design.stress.to_fixed(1) == "31430.5"
}

test "the rate may be off by the tolerance either way, and no more" {
  expect verdict(Request { ..on_target, rate: Quantity(13.69) }, sample) is :too_stiff
  expect verdict(Request { ..on_target, rate: Quantity(13.70) }, sample) is :passed(_)
  expect verdict(Request { ..on_target, rate: Quantity(15.13) }, sample) is :passed(_)
  expect verdict(Request { ..on_target, rate: Quantity(15.14) }, sample) is :too_soft
}

test "a stress that equals the allowable stress isn't below it" {
  stress = sample.stress(on_target.shear_modulus.float, 0.75)
  expect verdict(Request { ..on_target, allowable_stress: Quantity(stress) }, sample)
    is :overstressed
  expect verdict(Request { ..on_target, allowable_stress: Quantity(stress + 1e-6) }, sample)
    is :passed(_)
}

test "a spring that only passes without the curvature correction is refused" {
  // The uncorrected stress is 27,454 psi.
  expect verdict(Request { ..on_target, allowable_stress: Quantity(30_000.0) }, sample)
    is :overstressed
}

test "a margin is exact, and is the same either side of the target" {
  // The rates are 14 lbf/in plus or minus 3%, and 14 lbf/in plus or minus 5%.
  asked = Request { ..everyday, rate: Quantity(14.0) }
  near = Request { ..asked, shear_modulus: Quantity(each(11_536_000.0, 10_864_000.0)) }
  expect passing(near, sample).margin == 0.4
  edge = Request { ..asked, shear_modulus: Quantity(each(11_760_000.0, 10_640_000.0)) }
  expect passing(edge, sample).margin == 0
}

test "springs with the same stress have the same margin" {
  // They have the same index, and the same wire diameter times coils.
  loose = Request { ..on_target, tolerance: Quantity(1e6) }
  thinner = Spring { wire_diameter: 0.08, mean_diameter: 0.8, quarter_turns: 50 }
  expect passing(loose, thinner).margin == passing(loose, sample).margin
}

test "the margin is what's left of the nearer limit" {
  expect margin(on_target).to_fixed(4) == "0.6857"
  expect margin(Request { ..on_target, rate: Quantity(15.0) }).to_fixed(4) == "0.1667"
  expect margin(Request { ..on_target, rate: Quantity(14.0) }).to_fixed(4) == "0.4643"
}
