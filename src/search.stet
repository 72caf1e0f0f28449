// Tries every stocked wire with every coil count that fits, and ranks the designs that pass.
import ./design { Design, has_true_figures, judge, meets_rate_and_stress }
import ./request { Request }
import ./spring { Spring, end_quarter_turns }
import ./textbook { clears, is_tuned }
import ./trial { Trial }
import ./tuning { reach, tune }
import ./units { Inches, Length }

// Returns the designs with the most margin first. Ties go to the thinner wire, then to fewer coils.
pub fn ranked_designs(request: Request, stock: Set<Length>) -> List<Design> {
  claim every found in result {
    stock.has(found.spring.wire_diameter) and is_sound(request, found)
  }

  // Nothing that passes is overlooked.
  claim every wire in stock { covers_every_coil_count(request, wire, result) }
  claim result.is_empty() != has_design(request, stock)

  // No design has more margin than one that's listed above it.
  claim every i in 1..result.size { result[i - 1].margin >= result[i].margin }

  // Ties are broken by the rule, and no wire and coil count is listed twice.
  claim every i in 0..result.size {
    every j in 0..i { ranks_above(result[j], result[i]) }
  }

  var designs = List<Design>()
  for wire in stock {
    invariant has_no_repeats(designs)
    invariant every found in designs { not _rest.has(found.spring.wire_diameter) }

    designs.append(designs_with_wire(request, wire))
  }

  designs.sort_by(found => (-found.margin, found.spring.wire_diameter, found.spring.quarter_turns))
  designs
}

// Returns the designs with the fewest coils first.
pub fn designs_with_wire(request: Request, wire: Length) -> List<Design> {
  claim every found in result {
    found.spring.wire_diameter == wire and is_sound(request, found)
  }

  claim covers_every_coil_count(request, wire, result)
  claim has_no_repeats(result)

  trial = Trial(request, wire)
  var designs = List<Design>(), last_mean: Inches = 0
  turns = reach(trial, most_quarter_turns(request, wire)) else return designs
  for quarter_turns in turns.first..turns.last + 1 {
    invariant every found in designs { found.spring.quarter_turns < quarter_turns }
    invariant every tuned: Spring {
      if tuned.wire_diameter == wire
          and tuned.quarter_turns < quarter_turns
          and is_tuned(request, tuned)
          and meets_rate_and_stress(request, tuned) {
        any found in designs { found.spring == tuned }
      }
    }

    candidate = tune(trial, quarter_turns, near: last_mean) else continue
    last_mean = candidate.mean_diameter
    if judge(trial, candidate) is :passed(found) { designs.push(found) }
  }

  designs
}

// How many pairs of a wire and a coil count fit, but don't pass.
pub data Refusals {
  too_stiff: Int = 0,
  too_soft: Int = 0,
  overstressed: Int = 0,
  too_thin: Int = 0,
  would_pass: Int = 0,  // but for the bore or rod
}

// Counts why a search found nothing, as if there were no bore or rod.
pub fn count_refusals(asked: Request, stock: Set<Length>) -> Refusals {
  request = Request { ..asked, bore: none, rod: none, clearance: none }
  var refusals = Refusals {}
  for wire in stock {
    trial = Trial(request, wire)
    most = most_quarter_turns(request, wire)
    turns = reach(trial, most) else {
      refusals.too_thin += most
      continue
    }

    refusals.too_stiff += turns.first - 1
    refusals.too_soft += most - turns.last
    for quarter_turns in turns.first..=turns.last {
      candidate = tune(trial, quarter_turns) else panic("a wire with a reach isn't too thin")
      match judge(trial, candidate) {
        :passed(_) => refusals.would_pass += 1
        :too_stiff => refusals.too_stiff += 1
        :too_soft => refusals.too_soft += 1
        :overstressed => refusals.overstressed += 1
      }
    }
  }

  refusals
}

// Returns the most active quarter turns that fit, which is 0 if the wire is too thick.
fn most_quarter_turns(request: Request, wire: Length) -> Size {
  claim every quarter_turns: Int {
    if quarter_turns >= 1 {
      fits(request, wire, quarter_turns) == (quarter_turns <= result)
    }
  }

  room = min(request.max_solid_height, request.free_length - request.deflection)
  max(4 * room.units / wire.units - end_quarter_turns, 0)
}

pub spec fn has_design(request: Request, stock: Set<Length>) -> Bool {
  any tuned: Spring {
    stock.has(tuned.wire_diameter)
      and fits(request, tuned.wire_diameter, tuned.quarter_turns)
      and is_tuned(request, tuned)
      and meets_rate_and_stress(request, tuned)
  }
}

// All that's promised of a design, apart from where its wire comes from.
spec fn is_sound(request: Request, found: Design) -> Bool {
  wire = found.spring.wire_diameter
  found.spring.quarter_turns >= 1
    and fits(request, wire, found.spring.quarter_turns)
    and 4 * wire.units <= found.spring.mean_diameter.units <= 12 * wire.units
    and clears(request, found.spring)
    and is_tuned(request, found.spring)
    and meets_rate_and_stress(request, found.spring)
    and has_true_figures(request, found)
}

spec fn ranks_above(first: Design, second: Design) -> Bool {
  if first.margin != second.margin {
    first.margin > second.margin
  } else if first.spring.wire_diameter != second.spring.wire_diameter {
    first.spring.wire_diameter < second.spring.wire_diameter
  } else {
    first.spring.quarter_turns < second.spring.quarter_turns
  }
}

spec fn has_no_repeats(designs: [Design]) -> Bool {
  every i in 0..designs.size {
    every j in 0..i {
      designs[i].spring.wire_diameter != designs[j].spring.wire_diameter
        or designs[i].spring.quarter_turns != designs[j].spring.quarter_turns
    }
  }
}

// The solid height is within its limit, and the coils don't close up before the working deflection.
pub spec fn fits(request: Request, wire: Length, quarter_turns: Int) -> Bool {
  four_solid_heights = (quarter_turns + 4 * 2) * wire.units
  four_solid_heights <= 4 * request.max_solid_height.units
    and four_solid_heights + 4 * request.deflection.units <= 4 * request.free_length.units
}

spec fn covers_every_coil_count(request: Request, wire: Length, designs: [Design]) -> Bool {
  every tuned: Spring {
    if tuned.wire_diameter == wire
        and fits(request, wire, tuned.quarter_turns)
        and is_tuned(request, tuned)
        and meets_rate_and_stress(request, tuned) {
      any found in designs { found.spring == tuned }
    }
  }
}
