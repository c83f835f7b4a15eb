// The lemmas behind proved.stet's claims about routes to a goal.
part of proved

proof fn correcting_adds_no_excess(world: Listed, before: Learned<Int>, after: Learned<Int>) {
  require after.is_correction_of(before, world)
  claim after.adds_no_excess(before, world)

  prove every excess: Distance {
    if is_high_by_at_most(before, world, excess) { is_high_by_at_most(after, world, excess) }
  } by {
    excess_is_kept(world, before, after, excess)
  }
}

proof fn excess_is_kept(
  world: Listed,
  before: Learned<Int>,
  after: Learned<Int>,
  excess: Distance,
) {
  require after.is_correction_of(before, world)
  claim if is_high_by_at_most(before, world, excess) { is_high_by_at_most(after, world, excess) }

  if not is_high_by_at_most(before, world, excess) { return }
  prove every start: Int {
    every route: Route {
      if reaches_goal(world, start, route) {
        after.estimate(world, start) is :about(distance) and distance <= cost_of(route) + excess
      }
    }
  } by {
    excess_along_route(world, before, after, excess, start, route)
  }
}

// By induction, from the route's goal back to its start.
proof fn excess_along_route(
  world: Listed,
  before: Learned<Int>,
  after: Learned<Int>,
  excess: Distance,
  start: Int,
  route: [Move<Int>],
) {
  require after.is_correction_of(before, world), is_high_by_at_most(before, world, excess)
  claim if reaches_goal(world, start, route) {
    after.estimate(world, start) is :about(distance) and distance <= cost_of(route) + excess
  }

  if route.first() is some(first) {
    excess_along_route(world, before, after, excess, first.to, route[1..])
  }
}

proof fn excess_outlasts_harder_moves(
  learned: Learned<Int>,
  earlier: Listed,
  later: Listed,
  excess: Distance,
) {
  require is_no_easier(later, earlier), is_high_by_at_most(learned, earlier, excess)
  claim is_high_by_at_most(learned, later, excess)

  prove every start: Int {
    every route: Route {
      if reaches_goal(later, start, route) {
        learned.estimate(later, start) is :about(distance) and distance <= cost_of(route) + excess
      }
    }
  } by {
    was_open_before(earlier, later, start, route)
  }
}

// The same stops, by the earlier world's moves.
spec fn as_before(earlier: Listed, start: Int, route: [Move<Int>]) -> [Move<Int>] {
  claim result.size == route.size

  first = route.first() else return []
  was = earlier.moves(start).first_where(move => move.to == first.to and move.cost <= first.cost)
  [was else first] + as_before(earlier, first.to, route[1..])
}

proof fn was_open_before(earlier: Listed, later: Listed, start: Int, route: [Move<Int>]) {
  require is_no_easier(later, earlier), reaches_goal(later, start, route)
  claim reaches_goal(earlier, start, as_before(earlier, start, route))
  claim cost_of(as_before(earlier, start, route)) <= cost_of(route)

  if route.first() is some(first) { was_open_before(earlier, later, first.to, route[1..]) }
}
