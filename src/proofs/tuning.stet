// Shows that a search among neighbors finds the one best diameter.
part of tuning

// The rate falls as the diameter grows, so a spring that beats its two neighbors beats all others.
proof fn best_of_neighbors(
  request: Request,
  spring: Spring,
  below: Spring,
  above: Spring,
  fewest: Int,
  most: Int,
) {
  require is_allowed_in_steps(spring), 100 * fewest <= spring.mean_diameter.units <= 100 * most
  require every other: Spring {
    if is_alternative(other, spring) {
      clears(request, other) == (100 * fewest <= other.mean_diameter.units <= 100 * most)
    }
  }

  require below == Spring { ..spring, mean_diameter: below.mean_diameter },
    below.mean_diameter.units == spring.mean_diameter.units - 100
  require above == Spring { ..spring, mean_diameter: above.mean_diameter },
    above.mean_diameter.units == spring.mean_diameter.units + 100
  require if is_allowed_in_steps(below) and 100 * fewest <= below.mean_diameter.units {
    is_nearer(request, spring, below)
  }

  require if is_allowed_in_steps(above) and above.mean_diameter.units <= 100 * most {
    not is_nearer(request, above, spring)
  }

  claim is_tuned(request, spring)

  prove every other: Spring {
    if is_alternative(other, spring) and clears(request, other) {
      not is_nearer(request, other, spring)
        and if other.mean_diameter < spring.mean_diameter { is_nearer(request, spring, other) }
    }
  } by {
    if other.mean_diameter < spring.mean_diameter {
      nearer_from_below(request, other, below, spring)
    }

    if other.mean_diameter > spring.mean_diameter { no_nearer_above(request, spring, above, other) }
  }
}
