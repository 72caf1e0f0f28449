// Shows that a bore only matters to which diameters fit.
part of smallest_bore

proof fn same_mechanics(request: Request, one: Length, other: Length, spring: Spring) {
  spec first = Request { ..request, bore: one }
  spec second = Request { ..request, bore: other }
  claim rate_miss(first, spring) == rate_miss(second, spring)
  claim is_on_rate(first, spring) == is_on_rate(second, spring)
  claim is_below_allowable(first, spring) == is_below_allowable(second, spring)
}
