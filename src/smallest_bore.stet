// Finds the smallest bore that would give a design.
part proofs/smallest_bore

import ./design { judge, meets_rate_and_stress }
import ./request { Request }
import ./search { designs_with_wire, fits, has_design }
import ./spring { Spring }
import ./textbook {
  clears, is_allowed_in_steps, is_alternative, is_below_allowable, is_on_rate, is_tuned, rate_miss,
}
import ./trial { Trial, nearer_is_on_rate, wider_is_less_stressed }
import ./tuning { tune }
import ./units { Length }
import ./width { clears_larger_bore, rod_is_narrower }

pub type Bore = Decimal(3)

// A bore is counted in thousandths of an inch here. The largest is the largest length.
type Thousandths = Int where 1 <= it <= max_thousandths
const max_thousandths = 1_000_000_000

// Returns the least multiple of 0.001 in that gives a design in place of the request's bore, or
// none if no bore does.
pub fn find(request: Request, stock: Set<Length>) -> Bore? {
  claim is_smallest(request, stock, result)

  // The first bore is the answer, since a larger bore never loses a design. The loop doesn't rely
  // on that, and only stops once it has seen a thousandth less fail.
  var bore = try least_up_to(request, stock, max_thousandths)
  while bore > 1 { bore = least_up_to(request, stock, bore - 1) else break }

  prove every tuned: Spring {
    if is_tuned(in_bore(request, bore), tuned) and request.rod is some(rod) {
      rod.units < 1000 * bore
    }
  } by {
    rod_is_narrower(in_bore(request, bore), tuned)
  }

  Bore.units(bore)
}

// Returns a bore of at most `most` that gives a design, or none if `most` gives none.
fn least_up_to(request: Request, stock: Set<Length>, most: Thousandths) -> Thousandths? {
  claim if result is some(bore) {
    bore <= most and has_design(in_bore(request, bore), stock)
  } else {
    not has_design(in_bore(request, most), stock)
  }

  var least: Thousandths? = none
  for wire in stock {
    invariant if least is some(bore) { bore <= most and has_design(in_bore(request, bore), stock) }
    invariant every tuned: Spring {
      if least is none and stock.has(tuned.wire_diameter) and not _rest.has(tuned.wire_diameter) {
        not (fits(in_bore(request, most), tuned.wire_diameter, tuned.quarter_turns)
          and is_tuned(in_bore(request, most), tuned)
          and meets_rate_and_stress(in_bore(request, most), tuned))
      }
    }

    // The design with the most coils is the softest at any diameter, the least stressed and the
    // least swelled. So it passes in any bore that another of this wire does.
    designs = designs_with_wire(in_bore(request, most), wire)
    softest = designs.last() else continue
    bore = bisect(request, softest.spring, most)
    least = min(bore, least else bore)
  }

  least
}

// Returns the least bore for the wire and coil count of a spring that passes in `most`.
fn bisect(request: Request, spring: Spring, most: Thousandths) -> Thousandths {
  proved require passes_like(in_bore(request, most), spring)

  claim result <= most and passes_like(in_bore(request, result), spring)

  var too_small = 0, enough = most
  while enough - too_small > 1 {
    invariant 0 <= too_small < enough <= most and passes_like(in_bore(request, enough), spring)

    middle = (too_small + enough) / 2
    trial = Trial(in_bore(request, middle), spring.wire_diameter)
    if tune(trial, spring.quarter_turns) is some(tuned) and judge(trial, tuned) is :passed(_) {
      enough = middle
    } else {
      too_small = middle
    }
  }

  enough
}

// A default clearance follows the new bore.
fn in_bore(request: Request, bore: Thousandths) -> Request {
  Request { ..request, bore: Length.units(1000 * bore) }
}

// A wire and coil count that passes in one bore still passes, by the exact formulas, when it's
// tuned for a larger one. So if a thousandth less doesn't work, nor does any bore that's smaller
// still.
pub proof fn larger_bore_loses_nothing(
  request: Request,
  smaller: Length,
  larger: Length,
  before: Spring,
  after: Spring,
) {
  spec tight = Request { ..request, bore: smaller }
  spec roomy = Request { ..request, bore: larger }

  require smaller <= larger,
    is_tuned(tight, before),
    is_on_rate(tight, before),
    is_below_allowable(tight, before)

  claim clears(roomy, before)
  claim if is_alternative(after, before) and is_tuned(roomy, after) {
    is_on_rate(roomy, after) and is_below_allowable(roomy, after)
  }

  clears_larger_bore(request, smaller, larger, before, after)
  if is_alternative(after, before) and is_tuned(roomy, after) {
    // The bore has no effect on the first spring's rate or stress.
    same_mechanics(request, smaller, larger, before)

    // Nor does it on the second's.
    same_mechanics(request, smaller, larger, after)

    // More room only lets the diameter grow, and only toward the rate.
    nearer_is_on_rate(roomy, after, before)

    // A narrower diameter would have fitted the smaller bore too, where it lost.
    prove after.mean_diameter >= before.mean_diameter
    wider_is_less_stressed(roomy, before, after)
  }
}

// This bore gives a design, and a thousandth less doesn't. If there's none, the largest doesn't.
pub spec fn is_smallest(request: Request, stock: Set<Length>, answer: Bore?) -> Bool {
  if answer is some(bore) {
    works(request, stock, 1000 * bore.units) and not works(request, stock, 1000 * bore.units - 1000)
  } else {
    not works(request, stock, 10.power(12))
  }
}

// The same command, with a bore of this many millionths of an inch, is accepted and finds a design.
spec fn works(request: Request, stock: Set<Length>, millionths: Int) -> Bool {
  1 <= millionths <= 10.power(12)
    and (if request.rod is some(rod) { rod.units < millionths })
    and has_design(Request { ..request, bore: Length.units(millionths) }, stock)
}

// A spring with the same wire and coil count passes.
spec fn passes_like(request: Request, spring: Spring) -> Bool {
  any tuned: Spring {
    tuned.wire_diameter == spring.wire_diameter
      and tuned.quarter_turns == spring.quarter_turns
      and is_tuned(request, tuned)
      and meets_rate_and_stress(request, tuned)
  }
}
