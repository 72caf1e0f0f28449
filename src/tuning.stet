// Finds the mean diameter that gives the target rate.
part proofs/tuning

import extra/dual { Dual }
import ./request { Request }
import ./spring { Spring, max_index, min_index, rate_formula }
import ./textbook { clears, is_allowed_in_steps, is_alternative, is_nearer, is_on_rate, is_tuned }
import ./trial { Trial, diameter_step, nearer_from_below, nearer_is_on_rate, no_nearer_above }
import ./units { Inches, Length }
import ./width { fewest_steps_over_rod, most_steps_in_bore }

// Returns the spring of this wire and coil count whose rate is nearest to the target, among those
// that have an allowed index and clear the bore and the rod. Returns none if no diameter does both.
// A mean diameter that's `near` the answer only saves time.
pub fn tune(trial: Trial, quarter_turns: Int, near: Inches = 0) -> Spring? {
  require quarter_turns >= 1

  claim if trial.wire >= 0.00001 and not trial.request.has_bore_or_rod() { result is not none }
  claim if result is some(tuned) {
    trial.covers(tuned) and tuned.quarter_turns == quarter_turns and is_tuned(trial.request, tuned)
  }

  claim every other: Spring {
    if trial.covers(other)
        and other.quarter_turns == quarter_turns
        and clears(trial.request, other) {
      result is not none
    }
  }

  claim every other: Spring {
    if trial.covers(other)
        and other.quarter_turns == quarter_turns
        and is_tuned(trial.request, other) {
      result == other
    }
  }

  (fewest_steps, most_steps) = try fitting_steps(trial, quarter_turns)

  // The guess is made in floats, so it only says where to start. Exact steps go on from there.
  var steps = guess_steps(trial, quarter_turns, fewest_steps, most_steps, near)
  while steps > fewest_steps and not is_next_nearer(trial, quarter_turns, steps - 1) { steps -= 1 }

  while steps < most_steps and is_next_nearer(trial, quarter_turns, steps) {
    // The diameter so far beats the one below it, so the loop ends at one that beats both
    // neighbors.
    invariant steps == fewest_steps
      or is_nearer(
        trial.request,
        wound(trial.wire, quarter_turns, steps),
        wound(trial.wire, quarter_turns, steps - 1),
      )

    steps += 1
  }

  tuned = wound(trial.wire, quarter_turns, steps)
  proof best_of_neighbors(
    trial.request,
    tuned,
    wound(trial.wire, quarter_turns, steps - 1),
    wound(trial.wire, quarter_turns, steps + 1),
    fewest_steps,
    most_steps,
  )

  tuned
}

// The quarter turns that are worth tuning. Fewer are too stiff at every allowed diameter, and more
// are too soft.
pub data Reach { first: Int, last: Int }

// Returns which of the quarter turns from 1 to `most` are in reach of the rate, or none if the wire
// is too thin to tune.
pub fn reach(trial: Trial, most: Size) -> Reach? {
  claim if result is some(turns) { 1 <= turns.first and turns.last <= most }
  claim every spring: Spring {
    if trial.covers(spring) and spring.quarter_turns <= most and is_on_rate(trial.request, spring) {
      result is some(turns) and turns.first <= spring.quarter_turns <= turns.last
    }
  }

  (fewest_steps, most_steps) = try allowed_steps(trial.wire)
  Reach {
    first: Int(min(trial.most_turns_too_stiff(most_steps), most)) + 1,
    last: Int(min(trial.most_turns_stiff_enough(fewest_steps), most)),
  }
}

// Returns the fewest and the most allowed steps that clear the bore and the rod, if any do.
fn fitting_steps(trial: Trial, quarter_turns: Int) -> (Int, Int)? {
  require quarter_turns >= 1

  claim if result is some((fewest, most)) {
    fewest <= most and 4 * trial.wire.units <= 100 * fewest and 100 * most <= 12 * trial.wire.units
  }

  claim every spring: Spring {
    if trial.covers(spring) and spring.quarter_turns == quarter_turns {
      clears(trial.request, spring)
        == (result is some((fewest, most))
          and 100 * fewest <= spring.mean_diameter.units <= 100 * most)
    }
  }

  request = trial.request
  var (fewest, most) = try allowed_steps(trial.wire)
  if request.rod is some(rod) {
    fewest = max(fewest, fewest_steps_over_rod(request, rod, trial.wire))
  }

  if request.bore is some(bore) {
    most = min(most, most_steps_in_bore(request, bore, trial.wire, quarter_turns))
  }

  if fewest > most { return none }
  (fewest, most)
}

// Returns the fewest and the most steps of mean diameter that give an allowed index, if any do.
fn allowed_steps(wire: Length) -> (Int, Int)? {
  fewest = (wire * min_index).units.ceil_div(diameter_step.units)
  most = (wire * max_index).units / diameter_step.units
  if fewest > most { return none }
  (fewest, most)
}

// A target that's beyond the allowed diameters needs no solving.
fn guess_steps(trial: Trial, quarter_turns: Int, fewest: Int, most: Int, near: Inches) -> Int {
  require fewest <= most

  claim fewest <= result <= most

  if not trial.reaches_target_in_steps(wound(trial.wire, quarter_turns, fewest)) { return fewest }
  if trial.reaches_target_in_steps(wound(trial.wire, quarter_turns, most)) { return most }
  ideal = ideal_mean_diameter(trial.request, F64(trial.wire), quarter_turns, F64(near))
  (ideal / F64(diameter_step)).floor().to_int_clamped(fewest, most)
}

// Returns whether one more step of mean diameter brings the rate nearer to the target.
fn is_next_nearer(trial: Trial, quarter_turns: Int, steps: Int) -> Bool {
  proved require quarter_turns >= 1
    and 4 * trial.wire.units <= 100 * steps
    and 100 * (steps + 1) <= 12 * trial.wire.units
  claim result == is_nearer(
    trial.request,
    wound(trial.wire, quarter_turns, steps + 1),
    wound(trial.wire, quarter_turns, steps),
  )

  trial.is_larger_nearer_in_steps(
    wound(trial.wire, quarter_turns, steps),
    wound(trial.wire, quarter_turns, steps + 1),
  )
}

fn wound(wire: Length, quarter_turns: Int, steps: Int) -> Spring {
  Spring { wire_diameter: wire, mean_diameter: diameter_step * steps, quarter_turns }
}

// If any diameter that clears the bore and the rod would give the rate, the tuned one does.
pub proof fn tuning_never_loses_the_rate(request: Request, tuned: Spring, other: Spring) {
  require is_tuned(request, tuned),
    is_alternative(other, tuned),
    clears(request, other),
    is_on_rate(request, other)

  claim is_on_rate(request, tuned)

  nearer_is_on_rate(request, tuned, other)
}

// Solves for the mean diameter by Newton's method, for a target that an allowed index can reach.
// The rate falls ever more slowly as the diameter grows, so only a first step from above can
// overshoot. From below, each step rises toward the answer.
fn ideal_mean_diameter(request: Request, wire: F64, quarter_turns: Int, start: F64) -> F64 {
  least = F64(min_index) * wire
  var mean = start.clamp(least, F64(max_index) * wire)
  loop {
    [dual_wire, dual_mean] = Dual.variables([wire, mean])
    rate = rate_formula(dual_wire, dual_mean, quarter_turns, request.shear_modulus.float)
    [_, slope] = rate.d
    next = max(mean + (request.rate.float - rate.v) / slope, least)

    // The error that's left is about the square of the last step.
    if (next - mean).abs() <= 1e-7 * mean { return next }
    mean = next
  }
}
