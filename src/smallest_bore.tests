import ./helpers { everyday }
import ./search { ranked_designs }
import ./units { Clearance, Quantity }

const stocked: List<Length> = [0.063, 0.071, 0.08, 0.09, 0.1, 0.124]

fn passes(request: Request, wires: [Length], bore: Int) -> Bool {
  not ranked_designs(Request { ..request, bore: Length.units(1000 * bore) }, Set.of(wires))
    .is_empty()
}

test "the request's own bore doesn't matter, but its clearance and rod do" {
  narrow = Request { ..everyday, bore: each(0.000001, 0.537) }
  expect find(narrow, Set.of(stocked)) == 0.538
  expect find(Request { ..narrow, clearance: 0 }, Set.of(stocked)) == 0.511
  expect find(Request { ..narrow, clearance: 3 }, Set.of(stocked)) == 3.511
  expect find(Request { ..narrow, rod: 1.5 }, Set.of(stocked)) is none
}

test "a design that only the rod rescues still counts" {
  weak = Request { ..everyday, allowable_stress: Quantity(33_000.0), bore: 1.5, clearance: 0 }
  expect find(weak, Set.of(stocked)) is none
  expect find(Request { ..weak, rod: 1.364 }, Set.of(stocked)) == 1.616
}

test "the answer may be the least or the largest bore, but is never one that's refused" {
  tiny = Request {
    ..everyday,
    rate: Quantity(0.1),
    tolerance: Quantity(50.0),
    free_length: 0.001,
    deflection: 0.00001,
  }

  expect find(tiny, Set.of([0.00002])) == 0.001
  expect find(Request { ..everyday, clearance: 999_999.489 }, Set.of(stocked)) == 1_000_000
  expect find(Request { ..everyday, clearance: 999_999.49 }, Set.of(stocked)) is none
}

test "the longest pocket and the thinnest wire don't hold it up" {
  longest = Request { ..everyday, free_length: 1_000_000, max_solid_height: 999_999, bore: 1 }
  wires: List<Length> = [0.00001, 0.08, 0.124]
  bore = find(longest, Set.of(wires)) else panic("these pass with no bore")
  expect passes(longest, wires, bore.units) and not passes(longest, wires, bore.units - 1)
}

test "it's the first bore that works, when they're tried in turn" (
  sizes: [u8; 2],
  rate: u8,
  tolerance: u8,
  stress: u8,
  rod: u8?,
  clearance: u8?,
) {
  wires = [Length.units(10_000 + 39 * Int(sizes[0])), Length.units(15_000 + 39 * Int(sizes[1]))]
  request = Request {
    ..everyday,
    rate: Quantity(2.1 + F64(rate) / 20.0),
    tolerance: Quantity(0.5 + F64(tolerance) / 2.0),
    free_length: 0.25,
    max_solid_height: 0.12,
    deflection: 0.1,
    allowable_stress: Quantity(40_000.0 + 500.0 * F64(stress)),
    rod: rod.map(size => Length.units(50_000 + 701 * Int(size))),
    clearance: clearance.map(size => Clearance.units(101 * Int(size))),
  }

  // None of these springs needs a bore of more than 0.5 in.
  first = List.filled_by(500, i => i + 1).first_where(bore => passes(request, wires, bore))
  expect find(request, Set.of(wires))?.units == first

  // One sweep finds it, so the loop never needs more than one other.
  expect least_up_to(request, Set.of(wires), max_thousandths) == first
}
